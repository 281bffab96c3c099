h2 { outline: none; scroll-margin-top: 10rem; display: flex; align-items: center; gap: 0.75rem; font: 700 1.6rem / 1.2 var(--font-heading); overflow-wrap: anywhere }
h2 :global(svg) { flex: none; box-sizing: content-box; padding: 0.6rem; border-radius: 50%; background: #ffc61a; color: #2b1d14 }

/* On a phone, the headings wrap before the names do. */
.scoreboard :global(th) { white-space: normal }

.standing { display: flex; align-items: center; gap: 0.5rem }
.place { color: var(--muted-foreground) }
.name { font-weight: 600; overflow-wrap: anywhere; white-space: normal }
.stand-in { display: block; white-space: normal }
strong { font-size: 1.15rem }
