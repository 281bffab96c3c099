.license-plate {
  padding: 0.1em 0.4em 0.1em 0.55em;
  border: 3px solid #2b2622;
  border-radius: 0.5rem;
  background: #ffd75e;
  color: #2b2622;
  font: 700 clamp(1.1rem, 6vw, 1.75rem) ui-monospace, "DejaVu Sans Mono", monospace;
  letter-spacing: 0.15em;
  user-select: all;
}

.license-plate span + span { margin-inline-start: 0.5em }

hr { width: 100%; margin: 0 }
