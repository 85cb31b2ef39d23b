.devices { display: grid; grid-template-columns: minmax(0, 1fr); gap: 0.625rem; outline: none }
.row { --gap: 0.5rem; margin-bottom: 0.25rem }
.row button { flex: 1 }

.device {
  display: grid;
  padding: 0.375rem 0.375rem 0.625rem 0.75rem;
  border-radius: 0.5rem;
  background: var(--desk);
  overflow-wrap: anywhere;
}

header { display: flex; align-items: center }
strong { flex: 1; margin-inline-start: 0.5rem }
