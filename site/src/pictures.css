.glyph :global(svg) { width: 24px; height: 24px; }
