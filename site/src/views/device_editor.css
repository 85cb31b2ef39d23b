.editor { width: min(42rem, 100% - 1rem); max-width: none }
form { display: grid; grid-template-columns: minmax(0, 1fr); gap: 1.25rem; max-width: none }
.topic { display: grid; grid-template-columns: minmax(0, 1fr); gap: 0.375rem; outline: none }
.row { --gap: 0.375rem }

.answer { display: grid; align-items: center; gap: 0.375rem }
.answer input:not([type="checkbox"]) { width: 100%; min-width: 0 }
.hours { grid-template-columns: 1fr 8.25rem 8.25rem auto }
.spell { grid-template-columns: 5rem 1fr 1fr auto }
.source { grid-template-columns: 1fr 6rem 10.5rem auto }
.known { grid-column: 2 / -1; margin-bottom: 0.375rem; font-size: 0.875rem }

@media (max-width: 40rem) {
  .answer { grid-template-columns: minmax(0, 1fr) minmax(0, 1.2fr) auto; margin-bottom: 0.5rem }
  .answer > :global(:first-child) { grid-column: 1 / -1 }
  .known { grid-column: 1 / -1 }
  .spell input { grid-column: 1 / 3 }
}
