.panel { display: flex; flex-direction: column; gap: 8px; min-height: 0; }

.loops {
  display: flex;
  flex: 1;
  flex-direction: column;
  gap: 8px;
  min-height: 0;
  overflow: hidden auto;
}

.tools {
  display: flex;
  height: 46px;
  flex-flow: row;
  align-items: center;
  justify-content: end;
  gap: 4px;
  margin: 0;
  padding: 0;
  border: 0;
}

@media (max-width: 900px) {
  .loops { display: grid; grid-template-columns: repeat(auto-fill, minmax(300px, 1fr)); }
}
