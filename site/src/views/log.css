header { display: flex; align-items: center; justify-content: space-between; margin-bottom: 4px }
h2 { font-size: 15px }
ol { max-height: 320px; margin: 0; padding: 0; overflow-y: auto; list-style: none }
li { margin: 0 }
.entry { display: block; width: 100%; padding: 4px 0; text-align: start }
strong { margin-inline-end: 6px; color: var(--chosen) }
.ahead :is(.entry, strong) { color: var(--faint) }
