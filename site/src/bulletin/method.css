dl { display: grid; grid-template-columns: repeat(auto-fit, minmax(16rem, 1fr)); gap: 1rem 2rem; margin: 0 }
dl div { break-inside: avoid }
dt { color: inherit; font-size: inherit; font-weight: 700 }
dd { margin: 0 }
