.signed-in { flex-wrap: nowrap; justify-content: space-between }
.signed-in a { display: flex; align-items: center; gap: .6rem; min-width: 0; color: inherit; text-decoration: none }
.signed-in a > span { line-height: 1.2; overflow-wrap: anywhere }
.signed-in small { display: block; color: var(--muted-foreground); text-transform: capitalize }
