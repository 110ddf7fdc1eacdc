.app { display: grid; grid-template-rows: auto minmax(0, 1fr); height: 100dvh; min-height: 620px; max-width: 1700px; margin-inline: auto; }
main { display: grid; grid-template-columns: minmax(0, 1fr) clamp(380px, 33%, 520px); gap: 20px; padding: 0 20px 14px; }
.journey { display: flex; flex-direction: column; gap: 10px; min-height: 0; }
.map-frame { position: relative; flex: 1; min-height: 0; }
