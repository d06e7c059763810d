.bench { display: grid; grid-template-columns: minmax(0, 1fr); align-items: start; gap: 1rem }
.middle { display: grid; grid-template-columns: minmax(0, 1fr); gap: 1rem }
.overview { display: grid; gap: 0.5rem; padding: 1rem }
.ranked { display: grid; grid-template-rows: minmax(0, 1fr) }

.headline { font-size: 1.45rem; font-weight: 500 }
.headline strong { color: var(--primary-text); font-weight: 700 }
.headline .none { color: var(--warning) }

@media (min-width: 48rem) {
  .bench { grid-template-columns: 17rem minmax(0, 1fr) }
  .ranked { grid-column: 2 }
}

@media (min-width: 72rem) {
  .bench { grid-template-columns: 17rem minmax(0, 1fr) 21rem }
  .ranked { grid-column: 3; position: sticky; top: 1rem; max-height: calc(100dvh - 5.5rem) }
}
