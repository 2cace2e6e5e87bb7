.farewell { display: flex; flex-wrap: wrap; align-items: center; gap: 8px; padding: 14px }
.farewell h2 { flex: 1 1 16rem; margin: 0; font-size: 1.2rem }

#sketches { grid-column: 1 / -1 }
#sketches > h2 { margin: 0; font-family: var(--font-heading); font-size: 1.6rem }
#sketches > h2 + p { margin: 2px 0 12px }

.cards { display: grid; grid-template-columns: repeat(auto-fit, minmax(225px, 1fr)); gap: 12px }

article { --portrait: 96px; display: grid; grid-row: span 4; grid-template: subgrid / minmax(0, 1fr); gap: 0 }

/* What has the focus mustn't be under the count of homes. */
article :global(:is(button, summary, [tabindex])) { scroll-margin-top: 88px }

header { display: grid; justify-items: center; padding: 6px 8px 10px; background: #cfdfc6; text-align: center }
article:nth-child(5n + 2) header { background: #f6d9b8 }
article:nth-child(5n + 3) header { background: #cde3ea }
article:nth-child(5n + 4) header { background: #dfd7ef }
article:nth-child(5n) header { background: #f6d3cc }
h3 { margin: 0; font-family: var(--font-heading); font-size: 1.45rem }
.nickname { margin: 0; font-style: italic }

.lines > :global(details) { margin: 0 12px; border-bottom: 1px solid var(--edge) }
.blank { margin: 12px; font-size: 0.82rem }
.home { margin: 0 12px 12px; padding-top: 12px; color: var(--good); font-size: 0.82rem; font-weight: 600 }
