.markers { display: flex; flex: 0 1 22rem; justify-content: space-between; margin: 0; padding: 0; background: linear-gradient(var(--border) 0 0) center / 100% 3px no-repeat }

.marker {
  position: relative;
  display: grid;
  flex: none;
  place-items: center;
  width: 1.65rem;
  height: 1.75rem;
  margin: 0;
  border: 2px solid var(--seat);
  border-radius: 0.85rem 0.85rem 0.25rem 0.25rem;
  background: var(--card);
  font-size: 0.75rem;
  font-weight: 700;
}

.passed { background: var(--seat); color: white }
.marker[aria-current] { background: #ffc61a; color: #2b1d14; scale: 1.2 }

.log { display: grid; gap: 0.5rem; margin: 0; padding: 0 }
.log li { display: flex; align-items: center; gap: 0.75rem; margin: 0 }
.log p { min-width: 0; margin: 0; overflow-wrap: anywhere }
