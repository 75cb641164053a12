#pin { display: grid; gap: 0.4rem; padding-top: 0.5rem; border-top: 1px solid var(--input); outline: none }
p { min-height: 2lh; font-size: 0.82rem; line-height: 1.35 }
.row { --gap: 0.4rem }
button:not(.primary) { background: var(--background) }
