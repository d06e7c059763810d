form { grid-template-columns: minmax(0, 1fr); max-width: none }
textarea { width: 100%; height: 8rem; font-family: ui-monospace, monospace; font-size: 0.85rem; white-space: pre; field-sizing: fixed }
.problem { overflow-wrap: anywhere }
