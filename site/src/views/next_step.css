.next-step { gap: 0.625rem; border-color: var(--primary-text); outline: none }
.fixed { border-color: var(--good); background: color-mix(in srgb, var(--good) 8%, var(--paper)) }
.fixed h3 { color: var(--good) }
h3 { font: 700 1.4rem/1.25 var(--font-heading); overflow-wrap: anywhere }
progress { width: 100% }
.leave-off { font-weight: 600 }
.row { --gap: 0.375rem }
.earlier button { flex: none }
.sharing { padding-block: 0.25rem }

dl { display: grid; gap: 0.125rem; margin: 0; color: var(--muted-foreground); font-size: 0.8125rem }
dl div { display: flex; grid-column: 1 / -1; justify-content: space-between; gap: 0.75rem }
dt, dd { margin: 0; color: inherit; font: inherit }
dd { white-space: nowrap }
.decides { color: var(--foreground); font-weight: 600 }
