.detail { padding-inline-start: 1rem }
