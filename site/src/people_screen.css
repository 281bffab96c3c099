.person { flex-wrap: wrap }
.person dl { flex: 1 1 20rem; display: grid; align-items: baseline; grid-template-columns: auto minmax(0, 1fr); gap: 0.1rem 0.75rem; margin: 0 }
.person dd { margin: 0; overflow-wrap: anywhere }

/* A tower of accents would otherwise be drawn over the addresses above and below. */
.person-name { overflow: clip }
.person-email { font-family: var(--font-mono, monospace); font-weight: 600 }
