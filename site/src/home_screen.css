.one-line { display: grid; grid-template-columns: minmax(0, 1fr) auto; align-items: last baseline; gap: 0.5rem }

.under-way { margin-bottom: 1.5rem }
.trip-cards { display: grid; grid-template-columns: repeat(auto-fill, minmax(min(100%, 18rem), 1fr)); gap: 1rem; padding: 0 }
.trip-card { position: relative; display: grid; gap: 0.4rem; margin: 0; overflow-wrap: anywhere }
.trip-card > * { margin: 0 }
.trip-card:hover, .needs-me { border-color: var(--primary) }

/* The whole card is the link. */
.trip-card a { color: inherit; text-decoration: none }
.trip-card a::after { content: ""; position: absolute; inset: 0 }
