.controls { display: flex; align-items: center; flex-wrap: wrap; gap: 8px; }

button {
  height: 46px;
  min-width: 8.5em;
  padding-inline: 16px;
  border-radius: 23px;
  font-weight: 700;
}

.eye, .depart { min-width: 10.5em; }
.eye.open { background: #fff3d6; color: var(--night); }

.gauges {
  display: grid;
  grid-template-columns: auto minmax(60px, 200px);
  flex: 1;
  align-items: center;
  justify-content: end;
  gap: 0 10px;
  color: var(--muted-foreground);
  font-size: 0.82rem;
  text-align: end;
}

.gauge { height: 9px; overflow: hidden; border-radius: 5px; background: var(--masonry); }
.gauge div { height: 100%; transition: width 0.12s; }
.gauge-urge div { background: var(--you); }
.gauge-doubt div { background: var(--snore); }

@media (max-width: 900px) {
  .controls {
    position: fixed;
    inset: auto 0 0;
    z-index: 2;
    gap: 4px 6px;
    padding: 6px 10px 10px;
    border-top: 2px solid var(--masonry);
    background: var(--night);
  }

  button, .eye, .depart {
    flex: 1.3;
    min-width: 0;
    gap: 4px;
    padding-inline: 4px;
    font-size: 0.84rem;
  }

  button:not(.eye, .depart) { flex: 1; }
  .gauges { flex-basis: 100%; order: -1; grid-template-columns: auto 1fr auto 1fr; }
}
