ol { max-height: 24rem; margin: 0; overflow-y: auto; outline: none }
li { gap: 0.25rem; min-height: 0; padding: 0.375rem 0 }
li div { flex: 1 }
strong { font-weight: 500; font-variant-numeric: tabular-nums }
.place { width: 1.5rem; color: var(--lockout); font-weight: 700 }
.paste { justify-self: start }
li label { width: fit-content; color: var(--muted-foreground); font-size: 0.8125rem; font-weight: 400 }
.mistake label { color: inherit; font-weight: 600 }
.mistake .place { color: var(--muted-foreground) }
