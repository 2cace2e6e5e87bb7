.help { width: 36rem; background: var(--paper); color: var(--ink) }
h2 { outline: none }
h3 { margin: 14px 0 0 }
p { margin: 6px 0 }
ul { display: flex; flex-wrap: wrap; gap: 4px; margin: 8px 0; padding: 0; list-style: none; font-size: 0.8rem }
button { margin-top: 8px }
