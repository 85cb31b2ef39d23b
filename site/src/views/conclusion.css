header { display: flex; align-items: center; justify-content: space-between }
ul { display: grid; gap: 0.75rem; margin: 0; padding: 0; list-style: none }
li { display: grid; margin: 0; padding-inline-start: 0.75rem; border-inline-start: 4px solid var(--suspect) }
strong { font: 700 1.4rem/1.25 var(--font-heading); overflow-wrap: anywhere }
