section { margin: 0; padding: 0; border: 0 }
section > * { margin: 0 }
.ignored { overflow-wrap: anywhere }

.counts { display: grid; grid-template-columns: repeat(6, 1fr); gap: 0.5rem }
.counts dt { color: var(--muted-foreground); font-size: 0.82rem; font-weight: normal; white-space: nowrap }
.counts dd { margin: 0; font-size: 1.25rem; font-weight: 600 }

@media (max-width: 36rem) {
  .counts { grid-template-columns: repeat(3, 1fr) }
}
