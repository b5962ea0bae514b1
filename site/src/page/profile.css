figure { margin: auto 0 0; }

figcaption {
  margin: 0 0 6px;
  color: var(--primary);
  font-size: 0.75rem;
  font-weight: 700;
  letter-spacing: 0.1em;
  text-transform: uppercase;
}

line { stroke: #0002; stroke-width: 0.7; }
text { fill: var(--ink); font-size: 10px; text-anchor: middle; dominant-baseline: central; }
polyline { fill: none; stroke-linecap: round; stroke-linejoin: round; }

/* Red's line is wider, so that it still shows where Blue's lies on it. */
.profile-red { stroke: #dc4433; stroke-width: 4.5; }
.profile-blue { stroke: #2f74d0; stroke-width: 2; }

@media (max-width: 760px), (max-height: 620px) {
  figure { display: none; }
}
