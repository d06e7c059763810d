.results { display: flex; flex-direction: column; gap: 0.6rem; min-height: 0; outline: none }
.segmented { display: grid; grid-template-columns: 1fr 1fr; width: 100% }
.results > small { padding-inline: 0.3rem }
.empty { margin: 0; padding: 2rem 1rem; border: 1px dashed var(--input); border-radius: var(--radius) }

ol { position: relative; display: grid; grid-template-columns: repeat(auto-fill, minmax(17rem, 1fr)); gap: 0.5rem; margin: 0; padding: 0; list-style: none; overflow-y: auto }

.set { display: grid; gap: 0.4rem; margin: 0; padding: 0.7rem 0.8rem }
.set.lit { border-color: var(--tint) }
.set header { display: grid; grid-template-columns: auto 1fr auto; align-items: start; gap: 0.65rem; margin: 0 }
.rank { display: grid; place-content: center; width: 1.9rem; height: 1.9rem; margin: 0; border-radius: 50%; background: var(--tint); color: var(--card) }
