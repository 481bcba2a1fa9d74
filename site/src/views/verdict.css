.verdict { display: flex; flex-wrap: wrap; align-items: center; gap: 12px 32px }
.summary { flex: 1 1 340px }
h2 { font-size: 21px }
dl { display: flex; flex-wrap: wrap; gap: 8px clamp(14px, 2.4vw, 32px); margin: 0 }
dl > div { display: block }
dt { color: var(--faint); font-size: 12px }
dd { margin: 0; font-size: clamp(15px, 1.4vw, 19px); font-weight: 600 }
