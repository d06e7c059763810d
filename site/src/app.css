.page { max-width: 100rem; margin-inline: auto; padding: 0 1rem 1rem }

header { display: flex; flex-wrap: wrap; align-items: center; gap: 0.25rem 1rem; min-height: 4rem; padding-block: 0.6rem }
h1 { display: flex; align-items: center; gap: 0.5rem; margin: 0; font-size: 1.25rem }
h1 :global(svg) { width: 1.6rem; height: 1.6rem; color: var(--primary-text) }
header p { flex: 1; margin: 0 }
main > :global([role="tabpanel"]) { margin: 0; padding: 0 }
