.part {
  display: grid;
  grid-template-columns: minmax(0, 1fr) auto;
  align-items: start;
  gap: 8px 12px;
  padding: 8px 10px 10px;
  border-radius: 14px;
  background: var(--panel);
}

p { margin: 0 10px; color: var(--muted-foreground); font-size: 0.82rem; }
.tickle { align-items: center; min-height: 36px; margin-top: 1.3rem; font-size: 0.88rem; }
.slots { display: grid; grid-column: 1 / -1; grid-template-columns: repeat(8, 1fr); gap: 3px; }
.slot { position: relative; height: 42px; color: var(--muted-foreground); }
.watched { --input: #ff8a80; color: var(--input); }
.noisy { --input: #e2e6fa; color: var(--input); }
.scenic { --input: var(--lamp); color: var(--input); }
.slot > * { position: absolute; inset: 0; }
.slot span { display: grid; place-items: center; font-size: 0.8rem; pointer-events: none; }
.slot :global(svg) { width: 22px; height: 22px; }

.slot .events {
  width: 100%;
  min-width: 0;
  height: 100%;
  padding: 0;
  appearance: none;
  background: var(--night);
  color: transparent;
  font-size: 16px;
  cursor: pointer;
}

.slot :global(option) { color: var(--foreground); }
