.seal { display: flex; gap: 0.5rem; align-items: baseline; margin: -0.35rem 0 0; font-size: 0.9rem }
.seal :global(svg) { flex: none; color: var(--warning); translate: 0 0.15em }
