.calendar { display: grid; grid-template-columns: minmax(0, 1fr) 18rem; gap: 1.25rem }
.agenda { grid-column: 1 / -1 }
.unserved { padding: 0.9rem 1rem; border-radius: 8px; background: var(--warning-soft) }
.unserved ul { margin: 0.35rem 0 0; padding: 0; list-style: none }
.unserved button { white-space: normal; text-align: start }

@media (max-width: 62rem) {
  .calendar { grid-template-columns: minmax(0, 1fr) }
}
