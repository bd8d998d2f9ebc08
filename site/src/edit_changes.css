.change { margin: .35rem 0 0; padding: .5rem .75rem; border: 1px solid var(--border); border-radius: var(--radius) }
.change summary { padding: 0; font-weight: normal }
.field { font-weight: 600 }
dl { display: grid; grid-template-columns: auto minmax(0, 1fr); align-items: baseline; gap: .25rem .75rem; margin: .25rem 0 0 }
dt, dd { margin: 0; font-weight: normal }
