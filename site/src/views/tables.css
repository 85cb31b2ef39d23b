.gauge {
  display: inline-flex;
  width: 5rem;
  height: 0.5rem;
  margin-inline-end: 0.5rem;
  overflow: hidden;
  border-radius: 1rem;
  background: var(--border);
}

.gauge span { background: var(--suspect) }
