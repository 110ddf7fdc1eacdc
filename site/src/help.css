.help { width: min(38rem, 100% - 24px); max-width: none; }
header { display: flex; flex-wrap: nowrap; align-items: center; justify-content: space-between; }
h2 { margin: 0; }
ol { display: grid; gap: 8px; margin: 12px 0; padding-inline-start: 1.3em; }
strong, li::marker { color: var(--lamp); }
