.scoreboard { flex: none; font-size: 0.8rem; }
.scoreboard :global(table) { width: 100%; table-layout: fixed; font-size: inherit; }

.scoreboard :global(:is(th, td)) {
  height: auto;
  padding: 2px 0;
  background: var(--ivory);
  font-size: inherit;
  line-height: 1.2;
  text-align: center;
  white-space: normal;
}

.scoreboard :global(:is(th, td):first-child) { width: 33%; padding-left: 8px; text-align: start; }
.scoreboard :global(:is(th, td):is(:nth-child(2), :nth-child(3))) { color: var(--red-text); }
.scoreboard :global(:is(th, td):nth-child(n + 4)) { color: var(--blue-text); }

.scoreboard .totals td { font-weight: 700; }
.scoreboard .totals td:last-child { color: var(--blue-text); }
