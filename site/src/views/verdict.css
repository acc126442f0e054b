.to-do { display: flex; flex-wrap: wrap; gap: 0.75rem }
.verdict { padding: 0.9rem 1rem; border-radius: 8px; background: var(--selected) }
.to-do .verdict { flex: 2 1 17rem; min-width: 0 }
.to-do .blocked { flex: 3 1 24rem; background: var(--destructive-soft) }
.verdict h3 { font-size: 1.05rem }
.verdict ul { display: grid; gap: 0.65rem; margin: 0.65rem 0 0; padding: 0; list-style: none }
.verdict li, .ready, .lapsed { display: flex; gap: 0.6rem; align-items: start; margin: 0 }
.verdict li > div { flex: 1; min-width: 0 }
.verdict li p, .destination, .came-back { margin: 0; font-size: 0.86rem }
.came-back { font-weight: 600 }
.verdict :global(svg) { flex: none; margin-top: 0.2em; color: var(--primary-text) }
.blocked :global(svg) { color: var(--destructive) }
.ready { background: var(--success-soft) }
.ready :global(svg) { color: var(--success) }
.lapsed { background: var(--warning-soft) }
.lapsed :global(svg) { color: var(--warning) }
.verdict button { flex: none; background: var(--card); box-shadow: 0 0 0 1px var(--border), 0 1px 2px #0002 }
.verdict button:hover { background: var(--muted) }

@media (max-width: 40rem) {
  .verdict li { display: grid; grid-template-columns: auto 1fr; row-gap: 0.4rem }
  .verdict button { grid-column: 2; justify-self: start }
}
