@import "stet/look";

@palette { color: #c8441a; gray: warm }

:root {
  --radius: 0.75rem;
  --font-heading: Rockwell, "Roboto Slab", "Bookman Old Style", Georgia, "DejaVu Serif", serif;
}

/* A player has the same color wherever they appear. */
.seat-0 { --seat: #b8500a }
.seat-1 { --seat: #1d5fd1 }
.seat-2 { --seat: #15803d }
.seat-3 { --seat: #8b2fc9 }
.seat-4 { --seat: #d0217f }

.brand { font-family: var(--font-heading) }
.account { text-decoration: none }

.sign-in { width: 100%; max-width: 26rem; margin-inline: auto }
.signed-out { visibility: hidden }
.sign-in-again { width: 26rem; border: 0; background: none; box-shadow: none }
.sign-in-again[open] { display: grid; gap: 1rem }
.sign-in-again > .row { order: -1 }
.sign-in-again::backdrop { background: var(--background) }
fieldset[name=code] { display: contents }
