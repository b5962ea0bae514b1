@import "stet/look";

@palette { color: #2f6f62; gray: warm }

:root {
  --ink: #27303a;
  --brass: #f2b93b;
  --paper: #faf2df;
  --ivory: #fffdf6;
  --red-text: #bd3223;
  --blue-text: #2260b3;
  --radius: 10px;
  --font-heading: "Iowan Old Style", "Palatino Linotype", Georgia, serif;
}

/* The panel grows with the font size, so long as that leaves the board most of the window. */
main { display: grid; grid-template: 100% / 1fr clamp(356px, 22.25rem, 45vw); height: 100dvh; }

.stage {
  position: relative;
  min-width: 0;
  min-height: 0;
  background: linear-gradient(#8fbfd9, #cfe3e6 50%, #f7e6c8);
}

canvas { position: absolute; width: 100%; height: 100%; touch-action: none; cursor: grab; }
canvas.pointing { cursor: pointer; }

/* The buttons wrap within the board, however little room the panel leaves it. */
.corner {
  position: absolute;
  inset: 12px;
  display: flex;
  flex-wrap: wrap;
  align-content: start;
  gap: 6px;
  pointer-events: none;
}

.corner > * { pointer-events: auto; }
.corner > button { border: 0; border-radius: 99px; background: color-mix(in srgb, var(--ivory) 85%, transparent); color: var(--ink); }

.panel {
  display: flex;
  flex-direction: column;
  gap: clamp(12px, 2dvh, 20px);
  padding: 18px 20px;
  overflow-y: auto;
  border-left: 4px double var(--primary);
  background: var(--paper);
  color: var(--ink);
}

h1 { margin: 0; color: var(--primary); font-size: 1.7rem; }

dialog.confirm { background: var(--paper); color: var(--ink); }

@media (max-width: 760px) and (orientation: portrait) {
  .corner { inset: 8px; flex-direction: column; align-items: start; }
  main { grid-template: minmax(36dvh, 1fr) auto / 100%; }
  .panel { gap: 8px; padding: 10px 12px; border: 0; border-top: 4px double var(--primary); }
  h1 { width: fit-content; font-size: 1.15rem; }

  /* Buttons that wrap go to the far edge, because the markers are in the middle. */
  main:not(:has(.scoreboard)) .corner { align-content: space-between; }

  /* The board gives up some height, so that six legs and the buttons all show at once. */
  main:has(.scoreboard) { grid-template-rows: minmax(24dvh, 1fr) auto; }
}

@media (max-height: 560px) {
  .panel { gap: 8px; padding: 10px 12px; }
  h1 { font-size: 1.15rem; }
}
