@import "stet/look";

@palette { color: #17466b; gray: cool }

:root {
  --radius: 3px;
  --font-sans: "Helvetica Neue", Helvetica, Arial, sans-serif;
  --font-heading: Charter, "Bitstream Charter", Georgia, "Liberation Serif", serif;

  /* Each of these means the same thing in every chart, key and table. */
  --stock: light-dark(#24608f, #69a7d8);
  --oldest-batch: light-dark(#0f3352, #336a99);
  --newest-batch: light-dark(#a9d1ee, #cbe6fa);
  --chosen: light-dark(#e07b00, #ffa940);
  --refurbished: light-dark(#3a9c7c, #5cc9a5);
  --unmet: light-dark(#c0262d, #ff7a7a);
  --best-value: light-dark(#5c7a00, #c3e35a);
  --pinned: light-dark(#a1279b, #ee93ea);

  /* The opacity of the batches that aren't selected. */
  --faded: 0.45;

  --page-margin: max(1rem, (100% - 86rem) / 2, 2.2vw);
}

h1, h2, h3, p { margin: 0 }
h1, h2 { font-family: var(--font-heading); font-weight: 700; letter-spacing: -0.01em }
h2 { font-size: 1.45rem }
h3 { font: 700 1rem/1.3 var(--font-sans); letter-spacing: 0 }

main { padding: 0 var(--page-margin) 4rem }

.report { display: grid; grid-template-columns: minmax(0, 1fr); gap: 1.5rem; align-content: start; counter-reset: section }
.report > section { display: grid; grid-template-columns: minmax(0, 1fr); gap: 0.75rem }
.report > section:has(> h2) { margin-top: 1.25rem; padding-top: 0.9rem; border-top: 3px solid var(--foreground) }

.report h2 { counter-increment: section }
.report h2::before { content: counter(section) ". " }
.report h2 + p { max-width: 48rem }
.report table { font-variant-numeric: tabular-nums }
.report td { height: auto; padding-block: 0.375rem }
.report td:has(input) { padding-block: 0 }
.report input.entry { flex: none; width: 7rem; min-height: 0; height: 1.8rem; padding: 0 0.5rem; font-weight: 700; text-align: end }
#futures input.entry { width: 3.5rem }
.report thead th { border-bottom: 1px solid var(--foreground); color: var(--foreground); font-weight: 700 }

.figures { display: grid; grid-template-columns: minmax(0, 1fr); gap: 1.5rem 2rem }

.figures > .note { grid-column: 1 / -1; margin-top: -0.75rem }

.note { max-width: 48rem; color: var(--muted-foreground); font-size: 0.8rem; line-height: 1.4 }

/* The focus is scrolled clear of the drawer, and so can the end of the page be. */
@media (width < 56rem) {
  html { --drawer-height: 3rem; scroll-padding-bottom: var(--drawer-height) }
  html:has(aside.open) { --drawer-height: calc(38dvh + 3rem) }
  main:has(aside.open) { padding-bottom: 50dvh }
  .toasts { --toasts-inset: auto 1rem 4rem auto }
}

@media (min-width: 56rem) {
  main { display: grid; grid-template-columns: 16.5rem minmax(0, 1fr); gap: 2.25rem }
}

@media (min-width: 72rem) {
  .figures { grid-template-columns: repeat(2, minmax(0, 1fr)) }
}

/* On a laptop all three charts are on the first screen, with every slider that moves them. */
@media screen and (min-width: 80rem) {
  .report { row-gap: 0.9rem }
  .report > section:has(> h2) { margin-top: 1.85rem }
  .figures { grid-template-columns: repeat(3, minmax(0, 1fr)); gap: 0.5rem 1.1rem }
  .figures > .note { margin-top: 0 }
}

@media print {
  html { print-color-adjust: exact }
  main { display: block }
  aside, input[type="range"], .screen-only { display: none !important }
  .figures { grid-template-columns: repeat(2, minmax(0, 1fr)) }
  .figures > *, .report > section { break-inside: avoid }
}
