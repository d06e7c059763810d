section { outline: none }
section > h2 { margin: 0.5rem 0 1rem }
section > :global(.empty) { padding-block: 5rem }

ul { display: grid; grid-template-columns: repeat(auto-fill, minmax(min(20rem, 100%), 1fr)); gap: 1rem; margin: 0; padding: 0; list-style: none }

.hold { display: flex; flex-direction: column; gap: 0.7rem; margin: 0; padding: 1rem }
.hold > .row { margin-top: auto }
h3 { font-size: 1.1rem; overflow-wrap: anywhere }
