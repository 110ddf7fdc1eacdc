.workshop { display: flex; flex-direction: column; gap: 8px; min-height: 0; }
.workshop :global([role="tab"]) { flex: 1; }

.bench {
  display: flex;
  flex: 1;
  flex-direction: column;
  gap: 8px;
  min-height: 0;
  margin: 0;
  padding: 0;
}

@media (min-width: 901px) { .bench { overflow: hidden auto; } }

/* The benches are long, so on a phone their tabs and Undo stay in reach, above the buttons. */
@media (max-width: 900px) and (orientation: portrait) {
  .workshop { padding-bottom: 50px; }

  .workshop > :global(:is([role="tablist"], .tools)) {
    position: fixed;
    bottom: 86px;
    z-index: 2;
    width: 50%;
    min-width: 0;
    height: 46px;
    gap: 0;
    border-top: 2px solid var(--masonry);
    background: var(--night);
  }

  .workshop > :global([role="tablist"]) { left: 0; }
  .workshop > :global(.tools) { right: 0; }
  .workshop :global([role="tab"]) { height: 100%; padding-inline: 0; }
}
