.verdict {
  display: flex; flex-wrap: wrap; align-items: center; justify-content: space-between; gap: .75rem 1.5rem;
  padding: 1rem 1.25rem; border: 1px solid var(--border); border-radius: var(--radius); background: var(--card);
}
.verdict > :first-child { flex: 1 1 18rem }
.verdict p { margin: 0 }
.verdict.lingering :global(button:not(.primary, .ghost, [role=menuitem])) { border: 1px solid var(--lingering); background: var(--card) }
.verdict.lingering { border-color: var(--lingering); background: color-mix(in srgb, var(--lingering) 12%, var(--card)) }
