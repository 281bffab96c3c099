.prompt { display: flex; flex-wrap: wrap; align-items: center; justify-content: end; gap: 0.5rem 0.75rem; padding-block: 0.75rem }
.prompt > div { flex: 1 1 14rem; min-width: 0; overflow-wrap: anywhere }
.prompt h2, .prompt p { margin: 0 }

/* On a short screen, the buttons stay in reach while the player looks at the roof. */
.mine { position: sticky; z-index: 1; bottom: 0.5rem; border-color: var(--primary); box-shadow: 0 0 0 1px var(--primary) }
