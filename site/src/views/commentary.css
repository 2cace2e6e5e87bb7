.commentary {
  flex: none;
  display: flex;
  align-items: center;
  gap: 8px 12px;
  min-height: 96px;
  padding: 8px 14px;
  border-bottom: 1px solid var(--edge);
  background: #fdf2dc;
  outline: none;
}

.bout { flex: 1; min-width: 0 }
.caption { margin: 0 0 6px; line-height: 1.3 }

.chain { display: flex; flex-wrap: wrap; gap: 3px; min-height: 22px; margin: 0; padding: 0; list-style: none }
.chain li { padding-block: 1px; font-size: 0.75rem }
.chain b { color: var(--good) }
.chain .hurts { border-color: var(--bad); background: var(--bad); color: white }
.chain .hurts b { color: inherit }

.controls { display: flex; gap: 4px }
.controls [aria-pressed="true"] { background: var(--ink); color: white }

@media (max-height: 500px) and (orientation: landscape) {
  .commentary { padding: 4px 10px; font-size: 0.85rem }
}

@media (max-width: 640px) and (orientation: portrait) {
  .commentary { flex-wrap: wrap; align-content: space-between; min-height: 0; padding: 8px 10px; font-size: 0.85rem }
  .commentary:has(.bout) { min-height: 160px }
  .bout { flex-basis: 100% }
}
