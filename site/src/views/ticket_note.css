.note {
  display: grid;
  gap: 0.25rem;
  padding: 0.75rem;
  border-radius: 0.5rem;
  background: var(--desk);
  font: 0.75rem/1.5 ui-monospace, monospace;
  overflow-wrap: anywhere;
}
