.papers { display: grid; grid-template-columns: 15.5rem minmax(0, 1fr); gap: 1.25rem; align-items: start }
.docket { display: grid; gap: 0.75rem; min-width: 0 }
.docket > button { background: var(--card); box-shadow: inset 0 0 0 1px var(--border) }
.docket > button:hover { background: var(--muted) }
.docket ul { display: grid; gap: 0.25rem; margin: 0; padding: 0; list-style: none }

.docket li button {
  display: grid;
  grid-template-columns: 1fr auto;
  gap: 0.25rem;
  align-content: space-between;
  width: 100%;
  height: 100%;
  padding: 0.7rem 0.8rem;
  border: 1px solid transparent;
  border-radius: 8px;
  text-align: start;
}

.docket li button:hover { border-color: var(--border) }

.docket li button[aria-current] {
  border-color: var(--border);
  background: var(--card);
  box-shadow: inset 3px 0 var(--primary-text);
}

.docket strong { grid-column: 1 / -1; line-height: 1.3; overflow-wrap: anywhere }
.docket .status { font-size: 0.8rem }

@media (width > 62rem) {
  .docket { position: sticky; top: 1rem }
  .docket ul { max-height: calc(100dvh - 5rem); overflow-y: auto }
}

@media (max-width: 62rem) {
  .papers { grid-template-columns: minmax(0, 1fr) }
  .docket ul { grid-auto-flow: column; grid-auto-columns: 14rem; overflow-x: auto }
}
