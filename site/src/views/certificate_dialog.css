.certificate-dialog { width: min(52rem, 100vw - 1rem); max-width: none; background: var(--desk) }
.controls { display: grid; gap: 0.75rem; margin-bottom: 1rem }
.controls p { margin: 0 }
.actions, .signing { display: flex; flex-flow: row wrap; gap: 0.5rem; align-items: center }
.signing label { display: flex; gap: 0.5rem; align-items: center; white-space: nowrap }
.signing input { width: auto }
.close { margin-inline-start: auto }

.certificate {
  display: grid;
  gap: 1em;
  padding: clamp(1.1rem, 6vw, 3.5rem);
  background: #fff;
  color: #141414;
  font: 1rem/1.5 var(--font-serif);
  box-shadow: 0 1px 6px #0003;
  overflow-wrap: anywhere;
}

.certificate :is(p, ol, ul, li) { margin: 0 }
.court, h2 { font-size: 1.1rem; font-weight: 700; letter-spacing: 0.06em; text-align: center; text-transform: uppercase }
.caption { display: grid; grid-template-columns: 3fr 2fr; border-block: 1px solid }
.caption p { padding: 0.9em 1em }
.caption p:first-child { padding-inline-start: 0; border-inline-end: 3px double }
ol, ul { display: grid; gap: 0.7em; padding-inline-start: 1.6em }
li, .signature { break-inside: avoid }
.signature { display: flex; flex-wrap: wrap; gap: 2.5em; justify-content: space-between; margin-top: 2.2em }
.signer { flex: 0 1 16em; min-height: 1.5em; border-top: 1px solid }

@media print {
  .controls { display: none }
  .certificate-dialog { width: auto; background: none }
  .certificate { padding: 0; font-size: 12pt; box-shadow: none }
}
