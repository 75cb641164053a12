.detail { padding-inline-start: 1rem }

/* On a phone each row is a card. A figure that's too long for its third takes a line of its own. */
@media screen and (width < 36rem) {
  section :global(#differences tbody tr) { display: flex; flex-wrap: wrap; gap: 0 0.5rem; padding-block: 0.4rem }
  section :global(#differences td) { flex: 1 0 30%; width: auto; min-width: max-content; padding-block: 0.1rem }
  section :global(#differences td:first-child) { flex-basis: 100%; min-width: 0 }
}
