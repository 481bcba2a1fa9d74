.page { max-width: 1720px; margin: auto; padding: 0 16px 32px; background: none }
header { display: flex; flex-wrap: wrap; align-items: center; gap: 2px 14px; padding: 10px 0 }
h1 { color: var(--chosen); font-size: 20px }
.stage { padding: 0; overflow: hidden }
.unreadable { margin-bottom: 12px }
.tools { display: flex; flex-wrap: wrap; margin-inline-start: auto }
main { display: grid; grid-template-columns: minmax(0, 1fr); gap: 12px; align-items: start }
aside { display: grid; gap: 12px; outline: none }

@media (max-width: 440px) {
  .tools button { gap: 4px; padding-inline: 6px }
}

@media (min-width: 1240px) {
  main { grid-template-columns: minmax(0, 1fr) 330px; grid-template-rows: auto auto 1fr }
  .top { grid-column: 1 / -1 }
  aside { grid-area: 2 / 2 / span 2 }
}

/* The console is wider than the paper, and would shrink the bus sheets even while it's unseen. */
@media print {
  .printing > :global(:not(dialog)) { display: none }
}
