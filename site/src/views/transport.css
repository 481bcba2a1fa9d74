.transport { display: flex; flex-wrap: wrap; align-items: center; gap: 8px 16px; padding: 10px 16px }
.play { width: 6.5em }
.clock { color: var(--chosen); font-size: 28px; font-weight: 700; line-height: 1 }
input { flex: 1 1 130px; width: auto }
