@import "stet/look";

@palette { color: #0b7a66; gray: warm }

:root { --radius: 10px }

html, body { background: var(--sidebar); font-variant-numeric: tabular-nums }

h2 { font-size: 1.05rem }
h3 { font-size: 0.95rem }

/* A group of modules sets --hue, and then has the same color on its card and on the map. */
.tinted { --tint: light-dark(oklch(0.54 0.14 var(--hue)), oklch(0.77 0.13 var(--hue))) }

.set-dialog { width: min(36rem, 100vw - 1.5rem) }
.set-dialog .tinted { display: grid; grid-template-columns: minmax(0, 1fr); gap: 0.75rem }
.set-dialog .tinted > * { margin: 0 }
.set-dialog h2 { overflow-wrap: anywhere }

.delivery-dialog { width: min(44rem, 100vw - 1.5rem) }
