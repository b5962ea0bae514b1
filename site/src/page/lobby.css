.pitch { margin: 0; font-size: 0.95rem; line-height: 1.4; }

fieldset { display: grid; gap: 4px; margin: 0; padding: 0; border: 0; }

legend {
  margin-bottom: 5px;
  color: var(--primary);
  font-size: 0.75rem;
  font-weight: 700;
  letter-spacing: 0.1em;
  text-transform: uppercase;
}

label {
  display: flex;
  align-items: center;
  gap: 10px;
  width: auto;
  padding: 9px 12px;
  border-radius: 9px;
  background: #fffdf6;
  box-shadow: inset 0 0 0 1px #0002;
  cursor: pointer;
}

label:has(:checked) { box-shadow: inset 0 0 0 2px var(--primary); }
label input { margin: 0; }
label small { margin-left: auto; }

/* A row of cards has no room for round buttons, so each card's button is its whole face. */
.contests { grid-auto-flow: column; }
.contests label { position: relative; display: grid; gap: 0; padding: 7px 2px; font-size: 0.82rem; text-align: center; }
.contests label:has(:checked) { background: var(--primary); color: white; }
.contests input { all: unset; position: absolute; inset: 0; border-radius: inherit; outline: revert; outline-offset: 2px; }
.contests small { margin: 0; color: inherit; font-size: 0.72rem; }

button { flex: none; height: 46px; font-weight: 600; }
button.primary { position: sticky; bottom: 0; }

@media (max-width: 760px) and (orientation: portrait) {
  .pitch { font-size: 0.85rem; }
  label { min-height: 0; padding: 6px 12px; }
}
