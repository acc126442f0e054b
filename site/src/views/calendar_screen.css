.calendar { display: grid; grid-template-columns: minmax(0, 1fr) 18rem; gap: 1.25rem }
.agenda { grid-column: 1 / -1 }

@media (max-width: 62rem) {
  .calendar { grid-template-columns: minmax(0, 1fr) }
}
