.trip {
  display: grid;
  grid-template-columns: minmax(0, 1fr) 22rem;
  align-content: start;
  align-items: start;
  gap: 1rem;
  width: 100%;
  max-width: 74rem;
  margin-inline: auto;
  padding: 1rem;
}

.trip > header { grid-column: 1 / -1; display: flex; flex-wrap: wrap; align-items: center; justify-content: space-between; gap: 0.5rem 1.5rem }
h1 { margin: 0; overflow-wrap: anywhere }

@media (width < 58rem) {
  .trip { grid-template-columns: minmax(0, 1fr); padding: 0.75rem }
}
