.as-of { display: flex; gap: 0.5rem; align-items: center; white-space: nowrap }
.as-of input { width: auto }
.parties, .lawyers { margin: 0; padding: 0; list-style: none }

.party {
  display: grid;
  grid-template-columns: 17rem minmax(0, 1fr) 16rem 2rem;
  gap: 0.4rem 1rem;
  align-items: center;
  margin: 0;
}

li.party { padding-block: 0.6rem; border-top: 1px solid var(--border) }
.history { position: relative; grid-column: 2 }
li .history { padding-block: 0.35rem }
.route { margin: 0; font-size: 0.88rem }
.party > button { grid-column: 4 }

.lawyers { display: grid; grid-template-columns: repeat(auto-fill, minmax(min(17rem, 100%), 1fr)); gap: 0.75rem }
.lawyer { margin: 0; padding: 0.9rem 1rem; border: 1px solid var(--border); border-radius: 8px }
.lawyer header { flex-wrap: nowrap; align-items: start }
.lawyer p { margin: 0.2rem 0 0; font-size: 0.9rem }

.lawyers .lawyer h3 {
  margin-top: 0.8rem;
  color: var(--muted-foreground);
  font: 600 0.7rem var(--font-sans);
  letter-spacing: 0.08em;
  text-transform: uppercase;
}

@media (max-width: 62rem) {
  .party { grid-template-columns: minmax(0, 1fr) 2rem }
  .history, .route { grid-column: 1 / -1 }
  .party > button { grid-area: 1 / 2 }
}
