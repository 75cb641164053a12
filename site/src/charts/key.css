.key { display: grid; grid-template-columns: 2.6rem 1fr; gap: 0.5rem; align-items: start; font-size: 0.78rem; line-height: 1.2rem; font-variant-numeric: tabular-nums }
strong { background: var(--foreground); color: var(--background); text-align: center }

/* There's room for two rows, so that the page stays still as entries come and go. */
ul { display: grid; grid-template-columns: repeat(auto-fill, minmax(max(8.5rem, 40%), 1fr)); gap: 0 0.5rem; align-content: start; min-height: 2.4rem; margin: 0 0.5rem 0 0; padding: 0 }
li { display: flex; align-items: center; gap: 0.35rem; margin: 0; white-space: nowrap }

@media screen and (min-width: 80rem) {
  .key { grid-template-columns: 2.3rem 1fr; gap: 0.3rem; font-size: 0.74rem }
  ul { display: flex; flex-wrap: wrap; gap: 0 0.3rem; margin: 0 }
  li { flex: 1 0 45%; gap: 0.25rem }
}
