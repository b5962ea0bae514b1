.standings { display: grid; grid-template-columns: 1fr 1fr; gap: 8px; }

.standing {
  display: grid;
  gap: 3px;
  padding: 9px 12px;
  border-radius: 10px;
  background: color-mix(in srgb, var(--livery) 9%, white);
  color: var(--livery);
  font-size: 0.85rem;
  transition: background 0.2s, color 0.2s;
}

.standing.red { --livery: var(--red-text); }
.standing.blue { --livery: var(--blue-text); }
.standing.lit { background: var(--livery); color: white; }
.standing strong { font-size: 1rem; }
.points { font-weight: 700; }

.gauge { border-radius: 3px; background: color-mix(in srgb, currentColor 25%, transparent); }
.gauge div { height: 5px; border-radius: 3px; background: currentColor; transition: width 0.3s; }

.report { display: grid; grid-template-columns: 1fr auto; align-items: baseline; scroll-margin: 8px; }
.report h2 { margin: 0 0 4px; font-size: 1.35rem; }
.leg { color: var(--primary); font-size: 0.85rem; font-weight: 700; }

/* There's always room for two lines, so that the buttons don't jump under the pointer. */
.report p { grid-column: 1 / -1; margin: 0; min-height: 2lh; font-size: 0.92rem; line-height: 1.35; }

.verdict { grid-column: 1 / -1; color: var(--primary); font: 700 1.25rem var(--font-heading); }

.finish { display: grid; gap: 8px; }
.finish button { height: 52px; font-weight: 600; }

/* A scoreboard needs all the room that it can get. */
:global(.panel:has(.scoreboard)) .report p { min-height: 0; }
:global(.panel:has(.scoreboard)) .report h2 { font-size: 1.1rem; }
:global(.scoreboard) + .finish { display: flex; flex-wrap: wrap; }
:global(.scoreboard) + .finish button { flex: auto; height: 44px; padding-inline: 6px; }

/* After you is drawn by its own file, so it takes :global to style it with the other tools. */
.tools { display: grid; grid-template-columns: 1fr 1fr; gap: 8px; }
.tools :global(button), .finish button:not(.primary) { background: var(--ivory); box-shadow: inset 0 0 0 1px #0002; }
.tools :global(button):hover, .finish button:not(.primary):hover { box-shadow: inset 0 0 0 1px var(--primary); }
.tools button[aria-pressed="true"] { background: var(--primary); color: white; }
.key { margin: 0; font-size: 0.82rem; line-height: 1.35; }

@media (max-width: 760px) and (orientation: portrait) {
  .standing { grid-template-columns: 1fr auto; gap: 1px; padding: 5px 10px; font-size: 0.78rem; line-height: 1.25; }
  .standing strong { font-size: 0.88rem; }
  .standing strong, .prospects { grid-column: span 2; }
  .points { grid-area: 2 / 2; }
  .gauge { display: none; }
  .tools { display: flex; gap: 6px; }
  .tools :global(button) { flex: auto; gap: 4px; padding-inline: 4px; font-size: 0.8rem; }
  .report h2 { margin: 0; font-size: 1.1rem; }
}
