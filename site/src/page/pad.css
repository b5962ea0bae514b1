.pad { display: grid; grid-template-columns: repeat(3, 1fr); gap: 8px; }

button {
  position: relative;
  display: grid;
  place-items: center;
  place-content: center;
  gap: 2px;
  height: clamp(56px, 9dvh, 76px);
  border-radius: 10px;
  background: var(--ivory);
  box-shadow: inset 0 -3px #0002, inset 0 0 0 1px #0003;
  color: var(--ink);
  font-size: 0.78rem;
  font-weight: 600;
  white-space: nowrap;
  touch-action: manipulation;
  transition: opacity 0.15s;
}

button.climb { background: var(--brass); }
button.hinted { background: var(--primary); color: white; }
button:hover { filter: brightness(1.05); }
button[aria-disabled="true"] { opacity: 0.35; cursor: not-allowed; pointer-events: auto; }

button.caution::after {
  content: "!";
  position: absolute;
  inset: 5px auto auto 5px;
  width: 17px;
  border-radius: 50%;
  background: var(--ink);
  color: white;
  line-height: 17px;
  text-align: center;
}

.bonus {
  position: absolute;
  inset: calc(50% - 11px) 6px auto auto;
  padding: 0 5px;
  border-radius: 9px;
  background: #1c7a43;
  color: white;
  font-weight: 700;
  line-height: 17px;
}

.arrow { display: grid; }
.arrow :global(svg) { width: 26px; height: 26px; stroke-width: 2.6; }

kbd {
  all: unset;
  position: absolute;
  inset: 4px 7px auto auto;
  font-size: 0.68rem;
  text-transform: uppercase;
  opacity: 0.7;
}

@media (hover: none) {
  kbd { display: none; }
}
