/* On a phone the sketches run to several screens, so the count stays in sight. */
.count { position: sticky; top: 4px; z-index: 1; display: flex; align-items: center; gap: 8px 16px; min-height: 56px; padding: 6px 14px; border-radius: 12px; background: var(--good); font-size: 0.95rem; font-weight: 600 }
.tally { margin: 0; color: white; line-height: 1.3 }
.count button { flex: none; margin-inline-end: -8px; padding-inline: 12px; color: var(--ink); font-weight: inherit; outline-color: white }
.alert { margin: 8px 0 0; border: 1px solid var(--bad) }

.callers { display: grid; grid-template-columns: repeat(4, minmax(0, 1fr)); gap: 8px; margin: 12px 0; padding: 0; list-style: none }
li { --portrait: 56px; display: grid; grid-template-columns: auto minmax(0, 1fr); gap: 0 8px; align-items: center; margin: 0; font-size: 0.9rem; line-height: 1.2 }
li > :global(.portrait) { grid-row: span 2 }
li strong { align-self: end }
li small { align-self: start }
.taken small { color: var(--good); font-weight: 600 }

.placement { display: grid; grid-template-columns: minmax(0, 1fr); align-content: start; gap: 6px; margin: 0; padding: 10px 12px 12px; border-top: 1px solid var(--edge); background: #fdf3df; font-size: 0.82rem }
.placement.taken { background: var(--chosen) }
.placement p { margin: 0 }
.going { --portrait: 44px; display: flex; align-items: center; gap: 8px; font-weight: 600; line-height: 1.3 }
button { height: auto; min-height: 44px; padding: 4px 8px; border: 1px solid var(--edge); background: white; font-size: inherit; line-height: 1.2; white-space: normal }
button:hover { border-color: var(--good) }
.trip { --portrait: 32px; justify-content: start; text-align: start }

@media (max-width: 800px) {
  .count { justify-content: space-between; gap: 8px; font-size: 0.85rem }
  .callers { grid-template-columns: repeat(2, minmax(0, 1fr)) }
  li { --portrait: 44px; font-size: 0.8rem }
}
