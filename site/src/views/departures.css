.departures :global(td) { height: auto; padding: 2px 3px }
.departures :global(th) { padding-inline: 9px; font-size: 12px; white-space: normal }
.departures :global(td:is(:first-child, :last-child)) { padding-inline: 12px }

.departure { position: relative; display: grid; justify-content: start; justify-items: start; gap: 0; width: 100%; padding: 3px 6px; border-radius: 6px; line-height: 1.25; opacity: 1 }
.departure:disabled { cursor: default }
.departure:disabled strong { color: var(--faint) }
.departure:enabled:hover { box-shadow: inset 0 0 0 1px var(--chosen) }
.departure.in_bay { background: #5fd8a029 }
.departure.overflow { background: #ff7b8229 }
small { font-size: 11px; white-space: nowrap }
small:not(.tight) { color: var(--faint) }

/* The warning mark goes in the corner that the large time leaves free, so it widens no column. */
small :global(svg) { position: absolute; inset-block-start: 6px; inset-inline-start: 53px; width: 12px; height: 12px }
.nothing { padding-inline: 6px }
