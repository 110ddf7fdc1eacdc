.board {
  --glow: var(--lamp);
  padding: 8px 16px;
  border: 2px solid var(--masonry);
  border-radius: 10px;
  background: radial-gradient(#ffffff12 1px, transparent 1.3px) 0 0 / 4px 4px, #04060f;
  color: var(--glow);
  font-family: ui-monospace, Menlo, Consolas, "DejaVu Sans Mono", monospace;
}

.tone-good { --glow: #86f0a0; }
.tone-warning { --glow: #ff9d6b; }
p { margin: 0; }
.headline { font-size: 1.1rem; font-weight: 700; text-shadow: 0 0 14px currentColor; }
.detail { font-size: 0.85rem; }

/* There's room for two lines, so that the map doesn't jump as the words change. */
@media (max-width: 1150px) {
  .board { padding-inline: 10px; }
  .headline { font-size: min(1rem, 3.4vw); }
  .detail { min-height: 2lh; font-size: 0.76rem; }
}
