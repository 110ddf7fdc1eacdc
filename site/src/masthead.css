header { display: flex; align-items: center; gap: 8px; padding: 8px 20px; }
img { width: 42px; height: 42px; }
hgroup { display: block; flex: 1; }
h1 { margin: 0; font-size: 1.3rem; }
p { margin: 0; color: var(--muted-foreground); font-size: 0.82rem; line-height: 1.3; }
label { margin-inline: 8px; white-space: nowrap; }
.house span { max-width: 16em; overflow: hidden; text-overflow: ellipsis; }

@media (max-width: 1300px) {
  .ghost span { display: none; }
}

@media (max-width: 1000px) {
  header { flex-wrap: wrap; gap: 8px 2px; padding-inline: 10px; }
  hgroup { flex-basis: calc(100% - 60px); margin-inline-start: 6px; }
  button, label { font-size: 0.88rem; }
  button { padding-inline: 8px; }
  label { margin-inline: auto 0; }
  .wary { margin-inline: 12px 0; }
  .badge { margin-inline: 6px auto; }
  .house span { max-width: min(16em, 100vw - 240px); }
  .house :global(svg:first-child) { display: none; }
}

/* A phone hasn't room for both switches beside a house's name. */
@media (max-width: 620px) {
  .wary { order: 1; flex-basis: 100%; margin-inline: 0; }
}
