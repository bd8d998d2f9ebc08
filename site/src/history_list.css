.note-form { display: grid; padding-bottom: .5rem; grid-template-columns: 1fr auto; gap: .5rem; align-items: start }
.note-form textarea { width: 100%; min-height: 0; resize: none }

.history { margin: 0; padding: 0; list-style: none }
.history li { position: relative; margin: 0 0 0 .3rem; padding: 0 0 1rem 1.1rem; border-left: 1px solid var(--border) }
.history li:last-child { border-color: transparent }
.history li::before {
  content: ""; position: absolute; left: -5px; top: .4rem; width: 9px; height: 9px;
  border-radius: 50%; background: var(--muted-foreground); outline: 3px solid var(--background);
}
.what { margin: 0; overflow-wrap: anywhere }
.note { margin: .35rem 0 0; padding: .5rem .75rem; border-radius: var(--radius); background: var(--muted) }
