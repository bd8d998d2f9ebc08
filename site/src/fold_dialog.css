.candidate { display: grid; gap: .25rem; min-width: 0; padding-block: .4rem; white-space: normal; overflow-wrap: anywhere }
.candidate .row { --gap: .6rem; row-gap: .25rem; font-size: .9em }
form > .candidate { padding: .75rem 1rem; border: 1px solid var(--border); border-radius: var(--radius) }
p:focus { outline: none }
.picker :global([role=listbox]) { grid-auto-rows: max-content; max-height: 45dvh; overflow-y: auto }
