.sheet { color: #000; background: #fff; font-size: 9.5pt; line-height: 1.2; overflow-wrap: anywhere }
header { display: flex; flex-wrap: wrap; align-items: baseline; justify-content: space-between; gap: 0 6mm; margin-bottom: 2mm; border-bottom: 2px solid #000 }
h3 { font-size: 18pt }
h4 { margin: 3mm 0 1mm; border-bottom: 1px solid #000; font-size: 11pt; break-after: avoid }
h5 { margin: 0; font-size: inherit; font-weight: 700; line-height: inherit; break-after: avoid }

/* These share a line, to leave the page's height for the passengers. */
.notes { display: flex; flex-wrap: wrap; justify-content: space-between; gap: 0 3mm; margin-top: 1.5mm; font-weight: 700 }

.stops, .stops :global(*) { margin: 0; padding: 0; border: 0; border-radius: 0; color: #000; background: none; font-size: inherit }
.stops :global(:is(th, td)) { height: auto; padding: 0.4mm 2mm 0.4mm 0; border-bottom: 1px solid #000; line-height: inherit; white-space: normal }

.names { columns: 70mm 2; column-gap: 6mm }
.group { padding-bottom: 1mm }
.few, li { break-inside: avoid }
ul { margin: 0; padding: 0; list-style: none }
li { display: flex; gap: 2mm; margin: 0 }
.box { flex: none; width: 3.2mm; height: 3.2mm; margin-top: 0.4mm; border: 1px solid #000 }

@media screen {
  .sheets { width: min(210mm + 48px, 100vw - 16px); max-width: none; padding: 0 min(24px, 2vw) 24px }
  .toolbar { position: sticky; top: 0; z-index: 5; padding: 14px 0; background: var(--popover) }
  .sheet { padding: min(12mm, 3vw) }
  .sheet + .sheet { margin-top: 16px }
}

/* The look prints an open dialog in place of the page. */
@media print {
  .sheets { display: block; width: auto; max-width: none; padding: 0; opacity: 1; color: #000; background: #fff; animation: none; transition: none }
  .toolbar { display: none }
  .sheet { margin: 0 }
  .sheet + .sheet { break-before: page }
}
