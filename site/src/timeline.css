.timeline { display: grid; grid-template-columns: fit-content(38%) 1fr; align-items: center; gap: .4rem 1rem; margin-top: 2rem; font-size: .9rem }
.name { overflow: hidden; text-overflow: ellipsis; white-space: nowrap }
.track { position: relative; height: .75rem; overflow: hidden; border-radius: 3px; background: var(--muted) }
.axis { grid-column: 2; display: flex; justify-content: space-between }

.bar { position: absolute; inset-block: 0; min-width: 1% }
.closed { background: color-mix(in srgb, var(--muted-foreground) 55%, var(--muted)) }
.open { background: var(--destructive) }
.in-place { background: var(--primary-text) }
.lingering { background: var(--lingering) }
