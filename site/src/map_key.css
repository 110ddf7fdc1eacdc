ul {
  display: flex;
  flex-wrap: wrap;
  justify-content: center;
  gap: 0 12px;
  margin: 0;
  padding: 0;
  list-style: none;
}

li {
  display: flex;
  align-items: center;
  gap: 4px;
  margin: 0;
  color: var(--muted-foreground);
  font-size: 0.76rem;
}

svg { width: 23px; height: 23px; }
rect { fill: var(--ticklish); }
