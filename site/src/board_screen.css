.left-over { display: grid; gap: .6rem; margin: 0; padding: 0; list-style: none }
.left-over > li {
  position: relative; display: flex; flex-wrap: wrap; align-items: center; gap: .75rem 1.1rem;
  margin: 0; padding: .9rem 1.1rem 1.1rem; overflow: hidden;
  border: 1px solid var(--border); border-radius: var(--radius); background: var(--card);
}

.days { flex: none; min-width: 3.6rem; margin: 0; text-align: center; font-size: .8rem; color: var(--lingering-text) }
.days strong { display: block; font-size: 2rem; line-height: 1; font-variant-numeric: tabular-nums }
.bar { position: absolute; inset: auto auto 0 0; height: 4px; background: var(--lingering) }

.about { flex: 1 1 13rem; min-width: 0; overflow-wrap: anywhere }
.title { margin-inline-end: .6rem; font-size: 1.05rem; font-weight: 600; color: inherit; text-decoration: none }
.title:hover { text-decoration: underline }
.about :global(.owner) { display: inline-block; font-size: .8rem }
.marked { display: grid; justify-items: center; gap: .15rem; margin: 0 }
.effect { margin: 0 }

.needed > li { flex-wrap: wrap; align-items: center }
.open-problems { display: grid; flex: 0 1 20rem; gap: .2rem; overflow-wrap: anywhere }
.open-problems a { display: flex; align-items: center; gap: .4rem; text-decoration: none }
.open-problems a:hover { text-decoration: underline }
.open-problems :global(svg) { flex: none; color: var(--destructive) }
