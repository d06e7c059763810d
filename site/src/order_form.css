.order { display: grid; gap: 1rem; padding: 1rem }

.models { display: grid; gap: 0.2rem; margin: 0; padding: 0; border: 0 }
.model { display: flex; align-items: center; gap: 0.55rem; padding: 0.45rem 0.6rem; border-radius: 8px; cursor: pointer }
.model:hover { background: var(--muted) }
.model:has(:checked) { background: var(--selected); font-weight: 600 }
.model input { margin: 0 }
.count { margin-inline-start: auto; color: var(--primary-text); font-weight: 600 }
.count.none { color: var(--muted-foreground); font-weight: 400 }

.limit { display: grid; gap: 0.15rem }
.limit label { display: flex; align-items: center; justify-content: space-between }
.limit .input { flex: none; width: 6rem }
.limit .input input { min-width: 0; padding-inline-end: 0.3rem; text-align: end }
.limit .input:has([aria-invalid="true"]) { outline: 2px solid var(--destructive) }
.limit [type="range"] { width: 100% }

small { display: block; line-height: 1.35 }
