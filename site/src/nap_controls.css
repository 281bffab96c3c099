/* It floats at the foot of the window, so it's seen from anywhere on the board and moves nothing. */
.nap-bar {
  position: sticky;
  z-index: 2;
  bottom: 0.5rem;
  display: flex;
  flex-wrap: wrap;
  align-items: center;
  justify-content: end;
  gap: 0.5rem 0.75rem;
  padding-block: 0.75rem;
  border-color: var(--primary);
  box-shadow: 0 0 0 1px var(--primary);
}

.nap-bar p { flex: 1 1 11rem; min-width: 0; margin: 0; overflow-wrap: anywhere }
