.ending { width: min(30rem, 100% - 24px); text-align: center; }
.portrait { display: block; width: 130px; height: auto; margin-inline: auto; }
h2 { margin: 10px 0 6px; color: var(--lamp); font-size: 1.45rem; text-wrap: balance; }
p { margin: 0; text-wrap: balance; }
footer { display: flex; flex-wrap: wrap; justify-content: center; gap: 8px; margin-top: 18px; }
.souvenirs { margin: 10px 0 0; padding: 0; list-style: none; color: var(--muted-foreground); }
.souvenirs li { display: flex; align-items: center; justify-content: center; gap: 8px; }
