.month { display: grid; grid-template-columns: repeat(7, minmax(0, 1fr)); gap: 4px }
.weekday { padding-inline: 0.4rem; color: var(--muted-foreground); font-size: 0.78rem }

.day {
  display: flex;
  flex-direction: column;
  gap: 2px;
  align-items: stretch;
  justify-content: start;
  min-height: 5.25rem;
  padding: 0.3rem;
  border: 1px solid var(--border);
  border-radius: 6px;
  opacity: 1;
  text-align: start;
}

.day:hover:enabled { border-color: var(--primary-text) }
.shut { border-color: transparent; background: color-mix(in srgb, var(--foreground) 7%, transparent); color: var(--muted-foreground) }
.date { width: 1.6rem; border-radius: 1rem; font-size: 0.85rem; line-height: 1.6rem; text-align: center }
[aria-current] .date { background: var(--primary); color: var(--primary-foreground) }
.reason, .reply { padding: 0.1rem 0.3rem; font-size: 0.72rem; line-height: 1.25 }
.reason { color: var(--warning); white-space: normal }

.reply {
  overflow: hidden;
  border-radius: 4px;
  background: var(--selected);
  color: var(--primary-text);
  text-overflow: ellipsis;
  white-space: nowrap;
}

/* A phone has room only for a stripe, and the table below has the names. */
@media (max-width: 40rem) {
  .day { min-height: 3.25rem }
  .weekday { padding: 0; text-align: center }
  .reason, .reply { height: 4px; padding: 0; border-radius: 2px; background: currentColor; font-size: 0 }
}
