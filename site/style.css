@import "stet/look";

@palette { color: #b5483a; gray: warm }

:root {
  --radius: 12px;
  --font-sans: ui-rounded, "Nunito", system-ui, sans-serif;
  --font-heading: "Iowan Old Style", Georgia, serif;
  --paper: #fffaf0;
  --edge: #e8d8bd;
  --ink: #4a3328;
  --good: #2f7360;
  --bad: #b5382c;
  --chosen: #e6f1e6;
}

html, body, .page { background: #f6ecd9; color: var(--ink) }

.page { max-width: clamp(1240px, (100vh - 330px) * 16 / 9 + 456px, 1600px); margin: 0 auto; padding: 0 20px 24px }

.page > main { display: grid; grid-template-columns: minmax(0, 1fr) 400px; gap: 16px; align-items: start }

.page aside { display: grid; grid-template-columns: minmax(0, 1fr); gap: 12px }

.stage, .panel {
  background: var(--paper);
  border: 1px solid var(--edge);
  border-radius: 16px;
  box-shadow: 0 2px 8px #4a332812;
  overflow: hidden;
}

/* The room is as wide as the stage, unless it has to shrink to share the screen with the commentary. */
#scene { container-type: inline-size; display: flex; flex-direction: column; max-height: calc(100svh - 4px); scroll-margin: 2px; background: var(--edge) }
#playroom { flex: 0 1 calc(100cqw * 9 / 16); align-self: center; min-height: 0; aspect-ratio: 16 / 9; touch-action: manipulation }
#playroom.hovering { cursor: pointer }

.portrait { width: var(--portrait, 40px); height: var(--portrait, 40px); flex: none }

.footnote { margin: 10px 0 0; color: var(--muted-foreground); font-size: 0.75rem }
.pill { margin: 0; padding: 2px 8px; border: 1px solid var(--edge); border-radius: 99px; background: white }
.good { color: var(--good) }
.bad { color: var(--bad) }

@media (min-width: 1081px) {
  .page aside > .outlook { order: 1 }
}

@media (max-width: 1080px) {
  .page > main { grid-template-columns: minmax(0, 1fr) }
  .page aside { order: 1 }
}

@media (max-width: 640px) {
  .page { padding: 0 8px 16px }
}

/* The browser doesn't recolor a chosen button or undo a fade, so these overrule every view's styles. */
@media (forced-colors: active) {
  button[aria-pressed="true"] { border-color: Highlight !important; background: Highlight !important; color: HighlightText !important }
  :disabled { color: GrayText !important; opacity: 1 !important }
}
