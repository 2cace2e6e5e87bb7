.manners { margin: 0; padding: 0; list-style: none }

.kitten { --portrait: 56px; display: grid; grid-template-columns: auto 1fr; gap: 2px 8px; align-items: center; margin: 0; padding: 11px 0; border-bottom: 1px solid var(--edge) }
.kitten > :global(.portrait) { grid-row: span 2 }
.kitten p { display: flex; justify-content: space-between; align-items: baseline; margin: 0 }
small { font-size: 0.72rem }

dl { display: grid; grid-template-columns: repeat(4, 1fr); gap: 4px; margin: 0 }
dl > div { display: block }
dt { font-size: 0.72rem; line-height: 1.2 }
dd { display: flex; align-items: center; gap: 2px; margin: 0; font-size: 0.8rem }
b { margin-right: 1px }

i { width: 8px; height: 8px; border-radius: 50%; transition: background 0.8s }
.soft { background: #3f9a80 }
.hard { background: #d03f33 }
.shed { box-shadow: inset 0 0 0 1px #c9b596 }
