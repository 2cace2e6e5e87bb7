.family { padding: 12px 0; border-bottom: 1px solid var(--edge); font-size: 0.82rem }

header { --portrait: 64px; display: grid; grid-template-columns: auto 1fr; gap: 0 10px; margin-bottom: 8px }
header > :global(.portrait) { grid-row: span 2 }
h3 { margin: 0; font-family: var(--font-heading); font-size: 1.15rem }
header p { margin: 0; line-height: 1.35 }

dl { --name-width: 5rem; display: grid; grid-template-columns: minmax(0, 1fr); gap: 2px; margin: 0 }
dl > div { display: grid; grid-template-columns: var(--name-width) minmax(0, 1fr); gap: 0; align-items: baseline; padding: 0 8px }
dt { color: inherit; font-size: inherit; font-weight: 600 }
dd { margin: 0 }
dd :global(.entries) { margin: 0 0 6px calc(-1 * var(--name-width)) }
.reason { margin: 0; padding: 3px 0; color: var(--muted-foreground) }
.yes { border-radius: 8px; background: var(--chosen) }
.yes > dt, .yes > strong { color: var(--good) }

ul { display: flex; flex-wrap: wrap; gap: 4px; margin: 0; padding: 0; list-style: none }
li { margin: 0 }
li > strong { display: block; padding: 4px 8px }
.explained { flex-basis: 100%; min-width: 0 }
.explained > strong { padding-bottom: 0 }
.explained dt { font-weight: 400 }
