.bench { display: grid; grid-template: "map" "order" "sets" "misses" / minmax(0, 1fr); align-items: start; gap: 1rem }
.asked { grid-area: order }
.overview { grid-area: map; display: grid; gap: 0.5rem; padding: 1rem }
.ranked { grid-area: sets; display: grid; grid-template: minmax(0, 1fr) / minmax(0, 1fr) }
.missed { grid-area: misses }

.headline { font-size: 1.45rem; font-weight: 500 }
.headline strong { color: var(--primary-text); font-weight: 700 }
.headline .none { color: var(--warning) }

@media (min-width: 48rem) {
  .bench { grid-template: "order map" "order sets" "order misses" 1fr / 17rem minmax(0, 1fr) }
}

@media (min-width: 72rem) {
  .bench { grid-template: "order map sets" "order misses sets" 1fr / 17rem minmax(0, 1fr) 21rem }
  .ranked { position: sticky; top: 1rem; max-height: calc(100dvh - 5.5rem) }
}
