.standings { margin: 0; padding: 0; list-style: none }

.standing {
  display: grid;
  grid-template-columns: 11.5rem minmax(0, 1fr) 9.5rem;
  gap: 0.4rem 1rem;
  margin: 0;
  padding-block: 0.75rem;
  border-bottom: 1px solid var(--border);
}

.axis-row { margin: 0 10.5rem -1.1rem 12.5rem }
.who, .due { display: flex; flex-direction: column; line-height: 1.35 }
.due { align-items: end; text-align: end }
.working, .extension { margin: 0.35rem 0 0; font-size: 0.82rem }
.working { color: var(--muted-foreground) }
.due button { margin-top: 0.15rem; font-size: 0.82rem }
.not-owed { font-size: 0.85rem }

@media (max-width: 48rem) {
  .standing { grid-template-columns: minmax(0, 1fr) auto }
  .axis-row { margin: 0 0 -0.6rem }
  .story { grid-area: 2 / 1 / auto / -1 }
}
