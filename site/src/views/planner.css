.planner { container-type: inline-size; display: grid; grid-template-columns: minmax(0, 1fr) auto; gap: 10px 16px; padding: 12px 14px }

.extra-day { grid-column: 1 / -1; display: flex; align-items: center; gap: 12px }
.extra-day p { flex: 1; margin: 0; font-size: 0.85rem; line-height: 1.3; outline: none }
.extra-day button { min-height: 44px }

/* The buttons are equally wide, unless one needs more room for its name. */
.playmates { --across: 6; grid-column: 1 / -1; display: grid; grid-template-columns: repeat(var(--across), minmax(max-content, 1fr)); gap: 6px }

.playmate {
  display: flex;
  align-items: center;
  gap: 2px;
  padding: 3px 4px;
  border: 2px dashed var(--edge);
  border-radius: 12px;
  text-align: start;
  line-height: 1.15;
}

.playmate[aria-pressed="true"] { border: 2px solid var(--good); background: var(--chosen) }
.playmate:disabled { opacity: 0.55 }
.playmate[aria-pressed="true"]:disabled { opacity: 1 }
.playmate strong, .playmate small { display: block; white-space: nowrap }
.playmate small { font-size: 0.68rem }

.toys { display: grid; grid-template-columns: repeat(3, minmax(0, 1fr)); gap: 12px }
.toys label { gap: 3px; align-content: start; font-size: 0.8rem }
.toys small { font-size: 0.75rem; line-height: 1.25; min-height: 2.5em }

.start { align-self: center; min-height: 52px; padding-inline: 20px; font-size: 1.05rem }

@media (max-width: 800px) {
  .planner { grid-template-columns: minmax(0, 1fr); padding: 10px }
  .toys { gap: 6px }
}

/* These go by the planner's width and not the window's, since the notebook may be beside it. Each is
   a little more than the widest litter needs for the layout before it, as measured in Chromium. If a
   name or a font changes, planner.tests checks that every litter still fits. */

/* Six full-size buttons need 48.1rem, for Thunder's litter in a touch screen's larger type. */
@container (max-width: 48.5rem) {
  .playmate { --portrait: 30px; font-size: 0.85rem }
}

/* Six small ones need 46rem, if all are to be as wide as Dumpling's. */
@container (max-width: 46.5rem) {
  .playmates { --across: 3 }
}

/* Three of those need 22.8rem. This is the planner's width on a phone about 440 pixels wide. */
@container (max-width: 25rem) {
  .playmate { --portrait: 36px; flex-direction: column; gap: 0; text-align: center }
}
