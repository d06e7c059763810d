/* Fields go two to a line, so that a refusal is in sight on a short screen. */
.pair { display: grid; grid-template-columns: repeat(2, minmax(0, 1fr)); gap: 0.75rem; align-items: end }
