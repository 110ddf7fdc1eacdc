.name { min-width: 0; }
label { min-width: 0; gap: 2px; color: var(--muted-foreground); font-size: 0.78rem; }

/* A phone zooms in on a field whose text is any smaller. */
input, select { width: 100%; min-width: 0; color: var(--foreground); font-size: 16px; }
select { padding-inline: 7px 23px; text-overflow: ellipsis; }
small { display: block; }
