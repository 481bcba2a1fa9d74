.setup { width: min(820px, 100vw - 32px); max-width: none }
form { max-width: none }
.columns { --column-width: 300px; --gap: 18px 32px }
.stack { --gap: 18px }
