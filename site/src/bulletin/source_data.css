.columns { --gap: 1rem 2.5rem; --column-width: 20rem }

/* A click focuses the grid, and the browser would then scroll all of it into view, so that the
   second half of a double click landed on another year. With this margin it's already in view. */
section :global([role="grid"]) { scroll-margin-block: 100vh }
