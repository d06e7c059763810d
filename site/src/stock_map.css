figure { display: grid; margin: 0; color: var(--muted-foreground); font-size: 0.78rem }
.axis-title.across { text-align: end }

.plot { position: relative; height: clamp(19rem, 100dvh - 27.5rem, 42rem); margin: 0.4rem 0 1.3rem 2.1rem; border-radius: 4px; outline: 1px solid var(--border); cursor: crosshair; touch-action: pan-y pinch-zoom; user-select: none }
.plot:focus-visible { outline: 2px solid var(--primary-text) }
.plot > svg, .clip, .flags { position: absolute; inset: 0; width: 100%; height: 100% }
.unstocked { position: absolute; inset: 0; display: grid; place-content: center; margin: 0; padding: 1rem; font-size: 0.9rem; text-align: center }

.tick, .tick span { position: absolute }
.tick { background: color-mix(in oklab, var(--border) 60%, transparent) }
.tick.across { width: 1px; height: 100% }
.tick.across span { top: 100%; translate: -50% 0.2rem }
.tick.up { width: 100%; height: 1px }
.tick.up span { right: 100%; translate: -0.4rem -50% }
.too-weak { fill: var(--foreground); opacity: 0.06 }

/* A thick, round stroke pads an outline by the same distance however the plot is stretched. */
.outline { fill: var(--tint); stroke: var(--tint); stroke-width: 16px; stroke-linejoin: round; stroke-linecap: round; vector-effect: non-scaling-stroke; opacity: 0.22 }
.outline.short { opacity: 0.12 }

.dot { overflow: visible }
.in_set { fill: var(--tint, var(--primary-text)) }
.spare { fill: var(--card); stroke: var(--tint, var(--input)); stroke-width: 1.4; r: 2.8px }
.weak { fill: var(--input); opacity: 0.5; r: 2.4px }
.held { fill: var(--muted-foreground) }
.damaged { stroke: var(--destructive); stroke-width: 1.6; stroke-linecap: round; pointer-events: bounding-box }
.has-lit :is(.dot, .flag):not(.lit) { opacity: 0.25 }
.has-lit .outline:not(.lit) { opacity: 0.05 }

.flags { pointer-events: none }
.flag { position: absolute; display: grid; place-content: center; width: var(--flag-size); height: var(--flag-size); translate: -50% -23px; border: 1.5px solid var(--tint); border-radius: 50%; background: var(--tint); color: var(--card); font-size: 11px; font-weight: 700; cursor: pointer; pointer-events: auto }
.flag.short { background: var(--card); color: var(--tint); cursor: default }

.clip { overflow: hidden; pointer-events: none; z-index: 1 }
.window { position: absolute; outline: 1.5px dashed var(--foreground); border-radius: 2px }
.window span { position: absolute; left: 50%; bottom: calc(100% + 5px); translate: -50%; padding: 0.05rem 0.45rem; border-radius: 5px; background: var(--foreground); color: var(--card); white-space: nowrap }
.window .below { top: calc(100% + 5px); bottom: auto }

figcaption { display: flex; flex-wrap: wrap; gap: 0.1rem 0.8rem; font-size: inherit }
figcaption span { display: flex; align-items: center; gap: 0.25rem }
figcaption svg { width: 12px; height: 12px }
