div { display: grid; grid-template-columns: repeat(7, minmax(0, 1fr)); gap: 2px }
button { min-width: 0; padding-inline: 0; color: var(--muted-foreground); font-size: 0.75rem }
button[aria-pressed="true"] { border-color: var(--primary); background: var(--primary); color: var(--primary-foreground) }
