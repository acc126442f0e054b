.axis, .counsel, .track { position: relative }
.axis { height: 1.2rem; color: var(--muted-foreground); font-size: 0.75rem }
.axis span { position: absolute; translate: -50%; white-space: nowrap }
.counsel { height: 1.3rem }
.track { height: 1.75rem; margin-top: 2px; border-radius: 4px; box-shadow: inset 0 0 0 1px var(--border) }
.band, .closed, .day-line { position: absolute; inset-block: 0 }

.band {
  container-type: inline-size;
  display: flex;
  flex-wrap: wrap;
  overflow: hidden;
  border-radius: 4px;
  background: repeating-linear-gradient(135deg, var(--muted) 0 5px, transparent 5px 10px);
  box-shadow: inset 0 0 0 1px var(--border);
  color: var(--muted-foreground);
  font-size: 0.75rem;
  font-weight: 600;
  line-height: 1.3rem;
  white-space: nowrap;
}

/* A name that doesn't fit beside this wraps out of sight, and its tooltip still gives it. */
.band::before { content: ""; width: 0.45rem; height: 100% }

/* A paper's lanes cut a name short instead, unless it's in a sliver. */
.lane .band span { flex: 1; overflow: hidden; text-overflow: ellipsis }

@container (max-width: 2.5rem) {
  .band span { opacity: 0 }
}

.band[data-hue] { box-shadow: inset -2px 0 var(--card) }
.band[data-hue="1"] { background: var(--tint-1); color: var(--ink-1) }
.band[data-hue="2"] { background: var(--tint-2); color: var(--ink-2) }
.band[data-hue="3"] { background: var(--tint-3); color: var(--ink-3) }
.band[data-hue="4"] { background: var(--tint-4); color: var(--ink-4) }
.band[data-hue="5"] { background: var(--tint-5); color: var(--ink-5) }
.band[data-hue="6"] { background: var(--tint-6); color: var(--ink-6) }

.closed { background: color-mix(in srgb, var(--foreground) 8%, transparent) }
.day-line { width: 2px; margin-left: -1px; background: var(--foreground) }
.transit, .reply-time, .mark { position: absolute; top: 50%; translate: 0 -50% }
.transit { border-top: 3px dotted var(--primary-text) }
.reply-time { height: 5px; border-radius: 3px; background: var(--primary-text) }

.mark {
  display: grid;
  place-items: center;
  width: 1.2rem;
  height: 1.2rem;
  border-radius: 50%;
  color: var(--card);
  translate: -50% -50%;
}

.mark :global(svg) { width: 0.75rem; height: 0.75rem; stroke-width: 3 }
.served { background: var(--success) }
.missed { background: var(--destructive) }
.aside { margin-left: -1rem }
.deadline { border-radius: 5px; background: var(--primary-text) }

.legend { display: flex; flex-wrap: wrap; gap: 0.25rem 1.1rem; margin: 0; padding: 0; color: var(--muted-foreground); font-size: 0.78rem }
.legend li { display: flex; gap: 0.4rem; align-items: center; margin: 0 }
.legend span { position: static; translate: none }
.legend :is(.transit, .reply-time, .closed) { width: 1.2rem }
.legend :is(.closed, .day-line) { height: 1rem }
