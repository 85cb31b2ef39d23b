.lineup {
  display: grid;
  grid-template-columns: repeat(auto-fill, minmax(min(15.5rem, 100%), 1fr));
  gap: 0.5rem;
  margin: 0;
  padding: 0;
  list-style: none;
}

li { display: grid; margin: 0 }

li button {
  display: flex;
  flex-direction: column;
  align-items: stretch;
  gap: 0.25rem;
  padding: 0.75rem;
  border: 1px solid var(--border);
  border-radius: 0.5rem;
  text-align: start;
  white-space: normal;
  overflow-wrap: anywhere;
}

li button:hover { background: var(--muted) }
li button[aria-pressed="true"] { border-color: var(--primary-text); box-shadow: 0 0 0 1px var(--primary-text) }

.tally { display: flex; flex-wrap: wrap; align-items: center; gap: 3px; margin-top: auto; padding-top: 0.25rem }
.tally .badge { margin-inline-start: auto }
.dot { width: 0.625rem; height: 0.625rem; border: 1.5px solid var(--suspect); border-radius: 50% }
.dot.explained { border-color: var(--lockout); background: var(--lockout) }
.link { justify-self: start }
