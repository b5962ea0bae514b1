.after-you { grid-column: 1 / -1; }

/* On an upright phone it's beside the title, where it can come and go without moving anything. */
@media (max-width: 760px) and (orientation: portrait) {
  :global(.panel) { position: relative; }
  :global(.panel .tools) .after-you { position: absolute; inset: 3px 12px auto auto; padding-inline: 12px; }

  /* All through a race, the board gives up enough height to keep that place for it. */
  :global(main:has(.pad)) { grid-template-rows: minmax(34dvh, 1fr) auto; }
  :global(main:has(.pad) .panel > header) { flex: none; align-content: center; min-height: 2rem; padding-right: 6rem; }
}
