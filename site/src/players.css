.players { display: grid; gap: 0.5rem; margin: 0; padding: 0 }
.player { display: flex; flex-wrap: wrap; align-items: center; gap: 0.25rem 0.5rem; min-width: 0 }

/* A long name is cut short, but badges wrap before they squeeze it out. */
.name { flex: 1 1 2.5rem; max-width: max-content; overflow: hidden; font-weight: 600; text-overflow: ellipsis; white-space: nowrap }
.player:has(.warning) { justify-content: end }

.face { flex: none; background: var(--seat); color: white }
