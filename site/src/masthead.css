header { display: flex; flex-wrap: wrap; align-items: center; gap: 8px; padding: 10px 20px; }
h1 { display: flex; align-items: center; gap: 10px; margin: 0 auto 0 0; font-size: 1.3rem; }
img { width: 36px; height: 36px; }
