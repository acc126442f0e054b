@import "stet/look";

@palette { color: #23466e; gray: warm }

:root {
  --radius: 7px;
  --font-serif: "Iowan Old Style", Charter, Georgia, "Liberation Serif", serif;
  --desk: light-dark(#f6f3ec, #171614);
  --navy: #17293f;
  --brass: #d9b972;
  --gutter: clamp(0.875rem, 3vw, 2rem);
  --page-margin: max(var(--gutter), 50% - 44rem + var(--gutter));
}

html, body { background: var(--desk) }
h1, h2, h3 { font-family: var(--font-serif); font-weight: 600; letter-spacing: 0 }
h2 { font-size: 1.7rem; line-height: 1.2 }
h3 { font-size: 1.2rem }

.app main { max-width: 88rem; margin-inline: auto; padding: 0.5rem var(--gutter) 4rem }
[role="tabpanel"] { padding-top: 1.1rem }

/* The masthead is dark in both themes, so it has its own colors. */
.masthead {
  display: flex;
  flex-wrap: wrap;
  gap: 0.75rem 1rem;
  align-items: center;
  padding: 1rem var(--page-margin);
  background: var(--navy);
  color: #fff;
}

.masthead hgroup { flex: 1 1 14rem; min-width: 0; overflow-wrap: anywhere }
.masthead h1 { font-size: 1.45rem; line-height: 1.25 }
.masthead p { margin: 0; color: #bcc8d8; font-size: 0.85rem }

.masthead .product {
  color: var(--brass);
  font-size: 0.7rem;
  font-weight: 600;
  letter-spacing: 0.14em;
  text-transform: uppercase;
}

.emblem {
  display: grid;
  place-items: center;
  width: 3.25rem;
  height: 3.25rem;
  border: 3px double var(--brass);
  border-radius: 50%;
  color: var(--brass);
}

.emblem svg { width: 1.6rem; height: 1.6rem }

.introduction {
  margin: 0;
  padding: 0.45rem var(--page-margin);
  background: light-dark(#efe3c4, #332b18);
  font-size: 0.86rem;
}

.introduction.unreadable { background: var(--destructive-soft) }

/* It stays in sight, since a change may be made far down the page. */
.introduction.unstored {
  position: sticky;
  top: 0;
  z-index: 5;
  background: linear-gradient(var(--destructive-soft) 0 0), var(--desk);
}

/* A sheet of paper on the desk. */
.sheet {
  --background: var(--card);
  display: flex;
  flex-direction: column;
  gap: 1rem;
  min-width: 0;
  padding: clamp(1rem, 2.5vw, 1.75rem);
  border: 1px solid var(--border);
  border-radius: 10px;
  background: var(--card);
  box-shadow: 0 1px 3px #0000000d;
  overflow-wrap: anywhere;
}

.sheet :is(h2, h3), .sheet > p { margin-block: 0 }
.sheet header { display: flex; flex-wrap: wrap; gap: 0.5rem; align-items: center }
.sheet header > :first-child { flex: 1 1 auto }
.sheet > section { display: flex; flex-direction: column; gap: 0.6rem; margin-top: 0.5rem }

.tools { display: flex; gap: 0.25rem; align-items: center }
.tools > button { color: #fff }
.tools > button:hover:enabled, .tools > button[aria-expanded="true"] { background: #ffffff22 }
.tools > button:disabled { opacity: 0.35 }
.tools > button:focus-visible { outline-color: var(--brass) }

/* Forms */
.form-dialog { width: min(42rem, 100vw - 1.5rem); max-width: none; overflow-wrap: anywhere }
.form-dialog form { max-width: none }
.form-dialog h2 { font-size: 1.35rem }
.form-dialog footer { justify-content: end }
.form-dialog .delete { margin-inline-end: auto; color: var(--destructive) }
.fields { display: flex; flex-wrap: wrap; gap: 0.75rem; align-items: start }
.fields > label { flex: 1 1 10rem; min-width: 0 }
.fields :is(input, select) { width: 100% }
.choices { display: flex; flex-flow: row wrap; gap: 0.4rem 1.25rem }
.entry > label { flex-grow: 3 }
.entry > .date { flex: 1 1 8.5rem }
.picker { display: grid; gap: 0.35rem; min-width: 0 }
.fields > .picker { flex: 20 1 15rem }
.picker input { width: auto }
.rows { display: grid; gap: 0.5rem; min-width: 0 }
.rows > button { justify-self: start }
.entry { gap: 0.5rem; padding: 0.6rem; border: 1px solid var(--border); border-radius: 8px }
.entry > button { align-self: end; margin-inline-start: auto }
.preview { min-height: 2.6rem; padding: 0.65rem 0.8rem; border-radius: 8px; background: var(--muted) }

@media screen {
  :root:has(:modal) { overflow: hidden }
}

/* Tables */
.two-lines { display: grid; white-space: normal }
.two-lines small { color: var(--muted-foreground) }
.sheet tr { --row-background: var(--card) }
.sheet td { overflow-wrap: normal }

@media (width > 40rem) {
  :is(.deliveries, .differences) td { padding-block: 0.55rem; vertical-align: top }
}

@media (width <= 40rem) {
  .masthead { gap: 0.25rem; padding-block: 0.75rem 0.4rem }
  .masthead hgroup { flex-basis: 100% }
  .masthead h1 { font-size: 1.15rem }
  .emblem { display: none }
  .tools { margin-inline-start: auto }
  .sheet > header h2 { font-size: 1.4rem }
  .deliveries td:has(.remarks) { flex-basis: 100%; grid-column: 1 / -1 }
}

@page { margin: 1in }

/* The working behind a certificate mustn't be filed with it, even as hidden text in a PDF. */
@media print {
  html, body { background: #fff }
  .app > :has(~ .certificate-dialog), .toasts { display: none }
}
