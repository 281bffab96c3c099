.license-plate {
  padding: 0.1em 0.4em 0.1em 0.55em;
  border: 3px solid #2b2622;
  border-radius: 0.5rem;
  background: #ffd75e;
  color: #2b2622;
  font: 700 1.75rem ui-monospace, "DejaVu Sans Mono", monospace;
  letter-spacing: 0.15em;
  user-select: all;
}

hr { width: 100%; margin: 0 }
