.masthead { display: flex; flex-wrap: wrap; align-items: center; gap: 2px 24px; padding: 8px 0 }
h1 { margin: 0; font-size: 1.65rem }

.calendar { display: flex; align-items: center; gap: 4px; margin: 0; font-weight: 600 }
.calendar span { margin-right: 6px }
i { width: 11px; height: 11px; border-radius: 50%; background: #e0cdab }
.past { background: #b5483a }
.today { background: white; box-shadow: inset 0 0 0 3px #b5483a }

.tools { display: flex; margin-left: auto }

/* A reload can bring the page back scrolled down, so this stays in sight. */
.alert { position: sticky; top: 0; z-index: 1; margin: 0 0 8px; border: 1px solid var(--bad) }

@media (max-width: 800px) {
  .masthead { column-gap: 0 }
  h1 { font-size: 1.35rem }
  .calendar { order: 1; flex-basis: 100% }
}
