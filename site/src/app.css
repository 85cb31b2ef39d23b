.bar {
  display: flex;
  flex-wrap: wrap;
  align-items: center;
  justify-content: space-between;
  gap: 0.5rem 1rem;
  padding: 0.75rem max(1.25rem, (100% - 95rem) / 2);
  background: #1c2b4a;
  color: #fff;
}

h1 { display: flex; align-items: center; gap: 0.625rem; font-size: 1.25rem }
h1 :global(svg) { color: #f4b548 }

main {
  display: grid;
  grid-template-columns: minmax(0, 1fr);
  align-items: start;
  gap: 1rem;
  max-width: 97.5rem;
  margin-inline: auto;
  padding: 1rem clamp(0.5rem, 2vw, 1.25rem) 3rem;
}

@media (min-width: 64rem) {
  main { grid-template-columns: 23.5rem minmax(0, 1fr) }
}

.banner { grid-column: 1 / -1; overflow-wrap: anywhere }
