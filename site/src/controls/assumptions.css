.levers { display: grid; gap: 0.5rem 2rem; align-items: start; overflow-y: auto; scrollbar-width: thin }
header { display: flex; grid-column: 1 / -1; align-items: center; justify-content: space-between }
h2 { font-size: 1.25rem }
section { display: grid; gap: 0.3rem; padding-top: 0.45rem; border-top: 1px solid var(--border) }
h3 { font-size: 0.88rem }

label { display: grid; grid-template-columns: 1fr auto; gap: 0 0.5rem; font-size: 0.82rem; font-weight: 400 }
label span { grid-area: 1 / 1 }
b { grid-area: 1 / 2; font-variant-numeric: tabular-nums }
label :global(input) { grid-column: 1 / -1; width: 100%; height: 1.4rem; min-height: 0; margin: 0 }

@media (min-width: 56rem) {
  aside { position: sticky; top: 0.75rem; align-self: start; border-top: 3px solid var(--foreground) }
  .levers { max-height: calc(100dvh - 1.5rem); margin: 0 -4px; padding: 0.5rem 4px }
  #drawer { display: none }
}

@media (width < 56rem) {
  aside { position: fixed; inset: auto 0 0; z-index: 10; background: var(--card); box-shadow: 0 -2px 12px #0003 }
  #drawer { display: flex; align-items: center; gap: 0.5rem; width: 100%; padding: 0.75rem 1rem; border-radius: 0; background: #0f3352; color: white }
  #drawer span { margin-left: auto }
  .levers { grid-template-columns: repeat(auto-fit, minmax(14rem, 1fr)); max-height: 38dvh; padding: 0.6rem 1rem 1rem; overscroll-behavior: contain }
  aside:not(.open) .levers { display: none }
  header { order: 1 }
  h2 { display: none }
  label :global(input) { height: 2rem }
}
