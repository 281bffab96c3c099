.lost { display: grid; gap: 0.5rem; margin: 0; padding: 0 }
.lost li { display: grid; grid-template-columns: 6.25rem minmax(0, 1fr); grid-auto-flow: column; grid-auto-columns: fit-content(11rem); align-items: center; gap: 0.6rem; margin: 0 }
.lost li + li { padding-top: 0.5rem; border-top: 1px solid var(--border) }

/* A row that's scrolled to stays clear of the nap bar. */
.lost li { scroll-margin-bottom: 8rem }
.lost p { margin: 0 }

.suspects { display: flex; flex-wrap: wrap; gap: 0.25rem }
.suspects button { display: block; max-width: 100%; height: auto; padding-inline: 0.55rem; overflow-wrap: anywhere; white-space: normal }
.suspects [aria-pressed=true] { background: var(--seat, #57534e); color: white }

/* A sheet that has been handed in still shows its guesses clearly. */
.lost:not(.paused) [aria-pressed=true] { opacity: 1 }
