.players { display: grid; gap: 0.5rem; margin: 0; padding: 0 }
.player { display: flex; align-items: center; gap: 0.5rem; min-width: 0 }
.name { overflow: hidden; font-weight: 600; text-overflow: ellipsis; white-space: nowrap }
.face { flex: none; background: var(--seat); color: white }
