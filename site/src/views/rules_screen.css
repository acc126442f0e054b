ol { columns: 26rem; column-gap: 3rem; margin: 0; padding: 0; list-style: none; counter-reset: rule }
li { position: relative; margin: 0; padding: 0.7rem 0 0.7rem 2.75rem; break-inside: avoid; counter-increment: rule }

li::before {
  content: counter(rule);
  position: absolute;
  inset-inline-start: 0;
  width: 1.9rem;
  border-radius: 50%;
  background: var(--selected);
  color: var(--primary-text);
  font: 600 1.05rem/1.9rem var(--font-serif);
  text-align: center;
}

li p { margin: 0.6rem 0 0 }
section p { max-width: 48rem; margin: 0 }
dl { display: flex; flex-wrap: wrap; gap: 0.4rem; margin: 0.6rem 0 0 }
dl div { display: block; padding: 0.35rem 0.65rem; border-radius: 6px; background: var(--muted); font-size: 0.85rem }
dd { margin: 0; font-weight: 600 }
