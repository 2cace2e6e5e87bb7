.friendships { --portrait: 38px; --row-background: transparent; margin-top: 6px; border: 0; background: none }
.friendships :global(table) { width: 100%; table-layout: fixed; font-size: 0.8rem }
.friendships :global(:is(th, td)) { height: auto; padding: 2px; border: 0; background: none; box-shadow: none; text-align: center; white-space: normal }
.friendships :global(:is(th, td):first-child) { width: 76px; text-align: start }
th small { font-size: 0.65rem; font-weight: 400 }
th :global(.portrait) { display: inline-block }

.feeling { display: grid; width: 100%; padding: 5px 0; border-radius: 8px; background: #f3e9d6; text-align: center; justify-items: center; line-height: 1.15 }
.feeling small { color: inherit; font-size: 0.66rem }
.feeling[aria-pressed="true"] { box-shadow: 0 0 0 2px var(--ink) }
.is-friend { background: #bfe2c8 }
.is-wary { background: #fbdc9f }
.is-refusing { background: var(--bad); color: white }

.memories { min-height: 92px; margin-top: 12px; font-size: 0.8rem }
h3 { margin: 0 0 6px; font-size: 1.05rem }
ol { display: flex; flex-wrap: wrap; gap: 4px; margin: 0; padding: 0; list-style: none }
