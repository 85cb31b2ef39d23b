section { outline: none }
header { display: flex; flex-wrap: wrap; align-items: center; justify-content: space-between; gap: 0.5rem 1rem }
h2 .muted { font-weight: 400 }
.members { display: flex; flex-wrap: wrap; align-items: baseline; gap: 0 1rem; overflow-wrap: anywhere }
.row { --gap: 0.375rem }
