.borrowed {
  display: flex;
  flex-wrap: wrap;
  align-items: center;
  gap: 6px;
  padding: 6px 8px 6px 16px;
  border: 2px dashed var(--you);
  border-radius: 10px;
  font-size: 0.9rem;
}

p { margin: 0 auto 0 0; }
footer { display: flex; align-items: center; gap: 8px; margin-top: 16px; }
.puzzle { margin-block: 12px; }
