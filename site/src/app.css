.app {
  display: grid;
  grid-template-rows: auto minmax(0, 1fr);
  height: 100dvh;
  min-height: 620px;
  max-width: 1700px;
  margin-inline: auto;
}

main {
  display: grid;
  grid-template-columns: minmax(0, 1fr) clamp(380px, min(33%, 51dvh), 520px);
  gap: 20px;
  padding: 0 20px 14px;
}

.journey { display: flex; flex-direction: column; gap: 10px; min-height: 0; }
.map-frame { position: relative; flex: 1; min-height: 0; }

@media (max-height: 719px) {
  main { grid-template-columns: minmax(0, 1fr) clamp(380px, 36%, 500px); }
}

/* In one column, the map stays in view while the loops scroll under it. */
@media (max-width: 900px) {
  .app { display: block; height: auto; }
  main { display: flex; flex-direction: column; gap: 8px; padding: 0 10px 96px; }
  .journey { display: contents; }

  .map-frame {
    flex: none;
    max-height: 80dvh;
    aspect-ratio: 1060 / 770;
    width: calc(100% + 20px);
    margin-inline: -10px;
    background: var(--night);
  }
}

@media (max-width: 900px) and (orientation: portrait) {
  .map-frame { position: sticky; top: 0; z-index: 1; max-height: 45dvh; }
}
