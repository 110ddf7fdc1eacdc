.line { display: grid; padding-bottom: 6px; border-radius: 14px; background: var(--panel); }
.line > button { justify-self: end; margin-inline: 10px; }
.add { flex: none; min-height: 42px; }
p { margin: 0; color: var(--muted-foreground); font-size: 0.82rem; text-align: center; }

.limits {
  display: grid;
  grid-template-columns: repeat(3, minmax(0, 1fr));
  gap: 6px;
  padding: 4px 10px;
}
