header { display: flex; align-items: center; justify-content: space-between }
ul { display: grid; gap: 0.75rem; margin: 0; padding: 0; list-style: none }
li { display: grid; margin: 0; padding-inline-start: 0.75rem; border-inline-start: 4px solid var(--suspect) }
strong { font: 700 1.4rem/1.25 var(--font-heading); overflow-wrap: anywhere }

.hint { display: grid; justify-items: center; gap: 0.5rem; max-width: 28rem; margin: 1rem auto; text-align: center }
.hint h2 { font: 700 1.4rem/1.25 var(--font-heading) }
.hint :global(svg) { width: 2.5rem; height: 2.5rem; color: var(--primary-text) }
