.poster { display: grid; grid-template-columns: minmax(0, 1fr); gap: 1.25rem 2.5rem }
h1 { font-size: clamp(1.5rem, 3vw, 1.9rem); line-height: 1.15 }
h1 em { display: block; color: var(--primary-text); font-size: 1.35em; font-style: normal }

@media (width >= 54rem) {
  .poster { grid-template-columns: 25rem minmax(0, 1fr); grid-template-rows: auto 1fr }
  .art { grid-area: 1 / 2 / 3 }
}
