.houses { width: min(54rem, 100% - 24px); max-width: none; }

header {
  display: flex;
  flex-wrap: nowrap;
  align-items: center;
  justify-content: space-between;
  gap: 8px;
}

h2 { margin: 0; }
.building { display: flex; flex-wrap: wrap; align-items: center; gap: 6px 10px; margin-top: 10px; }
.building small { flex: 1 1 8em; overflow-wrap: anywhere; }
.building button { max-width: 100%; white-space: normal; overflow-wrap: anywhere; }
.terms { margin: 10px 0 0; color: var(--muted-foreground); font-size: 0.85rem; }

ul {
  display: grid;
  grid-template-columns: repeat(auto-fill, minmax(max(135px, 30%), 1fr));
  gap: 12px;
  margin: 14px 0 0;
  padding: 0;
  list-style: none;
  outline: none;
}

li {
  position: relative;
  display: flex;
  flex-direction: column;
  margin: 0;
  border: 2px solid transparent;
  border-radius: 14px;
  background: var(--night);
}

li:hover { border-color: var(--masonry); }
li:has([aria-current="true"]) { border-color: var(--lamp); }

/* The stamps are outside the button, so its focus ring is drawn on the card that holds them both. */
li > .plain:focus-visible { outline: none; }
li:has(> .plain:focus-visible) { outline: 3px solid var(--foreground); outline-offset: 2px; }

.delete { position: absolute; inset: 6px 6px auto auto; background: var(--night); }

li > .plain {
  display: flex;
  flex: 1;
  flex-direction: column;
  align-items: stretch;
  justify-content: start;
  gap: 3px;
  padding: 12px;
  white-space: normal;
  overflow-wrap: anywhere;
  text-align: start;
  /* The focus brings the stamps into view too, and the ring below them. */
  scroll-margin-block: 8px 130px;
}

.plain > svg { width: 100%; height: auto; max-height: 140px; margin-bottom: 6px; }
small { font-size: 0.8rem; line-height: 1.35; color: var(--muted-foreground); }
.route { fill: none; stroke: var(--you); stroke-width: 22; stroke-linecap: round; }
