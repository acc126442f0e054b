.filings { margin: 0; padding: 0; list-style: none }
.filings li { display: flex; gap: 0.5rem; align-items: center; margin: 0; padding-block: 0.5rem; border-bottom: 1px solid var(--border) }
.filings li > * { flex: none }
.filings li > div { flex: 1; min-width: 0 }
