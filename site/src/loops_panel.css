.loops { display: flex; flex-direction: column; gap: 8px; min-height: 0; overflow: hidden auto; }
