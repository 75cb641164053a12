/* A click focuses the grid, and the browser would then scroll all of it into view, so that the
   second half of a double click landed on another year. With this margin it's already in view.
   Tab does need it scrolled. */
div :global([role="grid"]:hover) { scroll-margin-block: 100vh }

/* In a short window the rows scroll inside the grid, which keeps its current cell in sight. */
@media screen {
  div :global(.past-years) { max-height: calc(100dvh - var(--drawer-height, 0rem)) }
}

.outdated :global([role="status"]) { visibility: hidden }
