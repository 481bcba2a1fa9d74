.setup { width: min(820px, 100vw - 32px); max-width: none }
form { max-width: none }
.columns { --column-width: 300px; --gap: 18px 32px }
.stack { --gap: 18px }
.missing ul { columns: 300px 2; column-gap: 32px; margin: 4px 0 0; overflow-wrap: anywhere }
.missing li { margin: 0; break-inside: avoid }
