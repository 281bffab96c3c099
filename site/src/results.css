.answers { --bag-height: 2.4rem; --bag-text: 0.95rem; display: grid; gap: 1rem; margin: 0; padding: 0 }
.answers li { display: grid; grid-template-columns: 7.5rem minmax(0, 1fr); align-items: center; gap: 1rem; margin: 0 }
.verdicts { display: flex; flex-wrap: wrap; gap: 0.25rem }
.badge { max-width: 100%; overflow-wrap: anywhere; white-space: normal }
