.batteries { display: flex; flex-wrap: wrap; gap: 5px 3px; padding-top: 2px }
.batteries i { position: relative; width: 10px; height: 18px; border: 1.5px solid var(--tint); border-radius: 2.5px; background: var(--tint) }
.batteries i::before { content: ""; position: absolute; inset: -3.5px 2px auto; height: 2px; border-radius: 1px 1px 0 0; background: var(--tint) }
.batteries .missing { background: none; opacity: 0.55 }

.gauges { display: grid; grid-template-columns: 6.4rem 1fr 5.2rem; align-items: center; gap: 0.1rem 0.5rem; font-size: 0.82rem; white-space: nowrap }
.used { text-align: end }
.track { height: 6px; border-radius: 3px; background: var(--accent); overflow: hidden }
.track span { display: block; height: 100%; border-radius: 3px; background: var(--tint); transition: width 0.15s }
