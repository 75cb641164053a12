.series {
  display: flex;
  flex-wrap: wrap;
  justify-content: space-between;
  gap: 0 2rem;
  padding: 0.55rem var(--page-margin);
  border-bottom: 3px solid #e07b00;
  background: #0f3352;
  color: white;
  font-size: 0.85rem;
}

.series strong { letter-spacing: 0.08em; text-transform: uppercase }

.title {
  display: flex;
  flex-wrap: wrap;
  align-items: end;
  justify-content: space-between;
  gap: 1rem 3rem;
  padding: 1.25rem var(--page-margin);
}

h1 { font-size: clamp(1.9rem, 4vw, 2.6rem); line-height: 1.1 }
h1 + p { max-width: 49rem; margin-top: 0.4rem; font-size: 1rem }

dl { display: flex; gap: 1rem; margin: 0; font-size: 0.8rem }
dl div + div { padding-left: 1rem; border-left: 1px solid var(--border) }
dt { color: var(--muted-foreground) }
dd { margin: 0; font-weight: 700 }
