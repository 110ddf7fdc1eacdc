.workshop { display: flex; flex-direction: column; gap: 8px; min-height: 0; }
.workshop :global([role="tab"]) { flex: 1; }

.bench {
  display: flex;
  flex: 1;
  flex-direction: column;
  gap: 8px;
  min-height: 0;
  margin: 0;
  padding: 0;
}

@media (min-width: 901px) { .bench { overflow: hidden auto; } }
