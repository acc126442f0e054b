.remarks { display: grid; gap: 0.2rem; margin: 0; padding: 0; list-style: none; white-space: normal }
li { display: flex; gap: 0.4rem; margin: 0; font-size: 0.86rem; text-align: start }
li :global(svg) { flex: none; margin-top: 0.2em }
[data-tone="success"] { color: var(--success) }
[data-tone="warning"] { color: var(--warning) }
[data-tone="danger"] { color: var(--destructive) }
