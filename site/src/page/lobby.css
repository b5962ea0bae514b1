.pitch { margin: 0; font-size: 0.95rem; line-height: 1.4; }

/* Each set of choices is one row of cards, so that they all show at once on a phone. */
fieldset { display: flex; flex-wrap: wrap; gap: 4px; margin: 0; padding: 0; border: 0; }

legend {
  margin-bottom: 5px;
  color: var(--primary);
  font-size: 0.75rem;
  font-weight: 700;
  letter-spacing: 0.1em;
  text-transform: uppercase;
}

label {
  position: relative;
  display: flex;
  flex: 1;
  flex-direction: column;
  gap: 2px;
  width: auto;
  min-width: min-content;
  padding: 12px 5px;
  border-radius: 9px;
  background: var(--ivory);
  box-shadow: inset 0 0 0 1px #0002;
  font-size: 0.8rem;
  line-height: 1.2;
  text-align: center;
  cursor: pointer;
}

label:has(:checked) { background: var(--brass); box-shadow: inset 0 0 0 2px var(--ink); }
label:has(:focus-visible) { outline: 2px solid var(--primary); outline-offset: 1px; }
label strong { white-space: nowrap; }
label small { margin: 0; color: inherit; font-size: 0.72rem; line-height: inherit; }

/* A card has no room for a round button, so its whole face is the button. */
label input { all: unset; position: absolute; inset: 0; scroll-margin-bottom: 60px; }
label input::before { content: none; }

@media (forced-colors: active) {
  label:has(:checked) { border: 2px solid; }
}

button { flex: none; height: 46px; font-weight: 600; }
button.primary { position: sticky; bottom: 0; }

@media (max-width: 760px) and (orientation: portrait) {
  .pitch { font-size: 0.85rem; line-height: 1.25; }
  legend { margin-bottom: 2px; line-height: 1.2; }
  label { gap: 0; min-height: 0; padding: 6px 5px; }
}
