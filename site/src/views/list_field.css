.list-field { --gap: 8px }
textarea { min-height: 72px; max-height: 132px; width: 100%; white-space: pre }
.faults { max-height: 160px; margin: 4px 0 0; overflow-y: auto; overflow-wrap: anywhere }
li { margin: 0 }
.loads { display: grid; grid-template-columns: repeat(6, 1fr); gap: 4px; margin: 8px 0 0 }
.loads div { display: block; padding: 2px 0; border-radius: 6px; background: var(--muted); text-align: center }
dt { color: var(--faint); font-size: 12px }
dd { margin: 0; font-weight: 600 }
