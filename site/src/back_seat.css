.lines { display: grid; gap: 0.4rem; max-height: 11rem; overflow-y: auto }
.lines p { margin: 0; overflow-wrap: anywhere }
.line { padding-inline-start: 0.6rem; border-inline-start: 3px solid var(--seat, var(--border)) }
