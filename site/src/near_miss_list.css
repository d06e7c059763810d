section { outline: none }
h2 { margin: 0 0 0.5rem }
h2 small { margin-inline-start: 0.3rem; font-size: 0.82rem; font-weight: 400 }

ul { display: grid; grid-template-columns: repeat(auto-fill, minmax(max(11.5rem, 30%), 1fr)); gap: 0.5rem; margin: 0; padding: 0; list-style: none }

.miss { display: flex; flex-direction: column; gap: 0.45rem; margin: 0; padding: 0.7rem }
.miss > * { margin: 0 }
.miss.lit { border-color: var(--tint) }
header { display: flex; flex-wrap: wrap; align-items: center; gap: 0.1rem 0.45rem }
h3 { flex: 1; margin: 0; white-space: nowrap }
header small { text-decoration: underline dotted }
.letter { display: grid; place-content: center; width: 1.4rem; height: 1.4rem; border: 1.5px solid; border-radius: 50%; color: var(--tint); font-size: 0.75rem; font-weight: 700 }

.wanted { font-size: 0.78rem }
.wanted span { white-space: nowrap }
.miss button { flex-wrap: wrap; gap: 0 0.3rem; height: auto; margin-top: auto; padding: 0.25rem 0.3rem; font-size: 0.78rem }
strong { color: var(--primary-text) }
