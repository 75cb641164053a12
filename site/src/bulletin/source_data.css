.columns { --gap: 1rem 2.5rem; --column-width: 20rem }
