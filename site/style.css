@import "stet/look";

@palette { color: #2b4c8c }

:root {
  --font-heading: Charter, "Iowan Old Style", Georgia, serif;
  --desk: light-dark(#f3f1ec, #0d1118);
  --paper: light-dark(#fff, #171d28);
  --lockout: light-dark(#c2302b, #ff8078);
  --good: light-dark(#1d7a44, #62d08e);
  --suspect: light-dark(#78808f, #8a94a6);
}

/* The two members of the theory on show keep these colors throughout the page. */
.member-0 { --suspect: light-dark(#0b7f95, #4cc6dc) }
.member-1 { --suspect: light-dark(#c47a08, #f4b548) }

html, body { background: var(--desk) }
h1, h2, h3, p { margin: 0 }

.sheet {
  --background: var(--paper);
  display: grid;
  grid-template-columns: minmax(0, 1fr);
  align-content: start;
  gap: 0.875rem;
  padding: 1.25rem;
  border: 1px solid var(--border);
  border-radius: 0.75rem;
  background: var(--paper);
}

.eyebrow {
  color: var(--muted-foreground);
  font: 600 0.75rem var(--font-sans);
  letter-spacing: 0.07em;
  text-transform: uppercase;
}

/* A question for the technician to read out. */
.say { font: italic 600 1.2rem/1.3 var(--font-heading) }

.fact {
  display: flex;
  align-items: center;
  justify-content: space-between;
  gap: 0.5rem;
  padding: 0.625rem 0.75rem;
  border-radius: 0.5rem;
  background: var(--desk);
}

.fact button { flex: none; border-color: var(--border); background: var(--paper) }
.fact small { display: block; color: var(--muted-foreground) }

.field-row { display: flex; flex-direction: row; align-items: center; gap: 0.5rem }
.field-row > :is(input, select) { flex: 1; min-width: 0 }
.field-row > button { flex: none }

.swatch {
  display: inline-block;
  flex: none;
  width: 0.625rem;
  height: 0.625rem;
  border-radius: 3px;
  background: var(--suspect);
}

@media (max-width: 40rem) {
  .sheet { padding: 1rem }
}
