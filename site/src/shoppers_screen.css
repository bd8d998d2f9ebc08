.notices { display: grid; grid-template-columns: repeat(auto-fill, minmax(min(19rem, 100%), 1fr)); gap: 1rem; padding: 0; list-style: none }
.notices:empty { display: none }
.notices > li { display: flex; flex-direction: column; gap: .5rem; margin: 0; overflow-wrap: anywhere }
.notices p, .notices h3 { margin: 0 }
.notices h3 { font-size: 1.15rem }

.area { display: flex; align-items: center; gap: .4rem; font-size: .85rem }
.advice { display: flex; align-items: start; gap: .5rem; padding: .6rem .4rem .6rem .8rem; border-radius: var(--radius); background: var(--muted) }
.advice p { flex: 1 }
.notices .outlook { display: grid; justify-items: start; gap: .15rem; margin-top: auto; padding-top: .25rem }
