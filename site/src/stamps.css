.stamps {
  display: flex;
  justify-content: center;
  gap: 8px;
  margin: 18px 0 0;
  padding: 0;
  list-style: none;
}

.stamp {
  position: relative;
  display: grid;
  flex: 1;
  margin: 0;
  padding: 10px 4px;
  border: 2px dashed #4a5599;
  border-radius: 10px;
  color: var(--muted-foreground);
  text-align: center;
}

.earned {
  border: 2px solid var(--lamp);
  background: var(--lamp);
  color: var(--night);
  rotate: -3deg;
}

small { color: inherit; }

.small { flex-wrap: wrap; gap: 4px; margin: 0 10px 10px; }
.small .stamp { padding: 2px 3px; font-size: 0.7rem; line-height: 1.3; white-space: nowrap; }
.small small { font-size: 0.66rem; }
