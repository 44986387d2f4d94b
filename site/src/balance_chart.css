figure { margin: 0; container-type: inline-size; font-size: .75rem; color: var(--muted-foreground) }

.plot { position: relative; height: clamp(12rem, 34cqw, 17rem); margin: 1.5rem 0 2.75rem 2rem; user-select: none }
.plot > * { position: absolute }
.pickable { cursor: crosshair; touch-action: pan-y }

.tick { inset-inline: 0; border-top: 1px solid color-mix(in srgb, var(--border) 70%, transparent) }
.tick.zero { border-color: var(--muted-foreground) }
.tick span { position: absolute; right: calc(100% + .4rem); translate: 0 -50% }
.month { top: calc(100% + .35rem); display: grid; justify-content: center; text-align: center; line-height: 1.25 }

svg { inset: 0; width: 100%; height: 100%; overflow: visible; pointer-events: none }
path { fill: none; stroke-width: 2; stroke-linejoin: round; vector-effect: non-scaling-stroke }
.balance-area { fill: color-mix(in srgb, var(--balance) 13%, transparent) }
.balance-line { stroke: var(--balance) }
.trial-line { stroke: var(--trial); stroke-dasharray: 5 3 }
.below-zero { inset: auto 0 0; background: color-mix(in srgb, var(--short) 18%, transparent) }

.band { inset-block: 0; min-width: 3px }
.accepted { background: color-mix(in srgb, var(--leave) 28%, transparent) }
/* Its edges tell it from accepted leave without color, and where a change overlaps its leave. */
.waiting {
  background: color-mix(in srgb, var(--trial) 22%, transparent);
  box-shadow: inset 0 0 0 1px color-mix(in srgb, var(--trial) 45%, transparent);
}
.band.waiting { min-width: 6px }

.ceiling { inset-inline: 0; height: 0; border-top: 1px dashed var(--lost) }
.swallowed {
  border: 1px solid var(--lost); border-radius: 2px 2px 0 0;
  background: repeating-linear-gradient(135deg, color-mix(in srgb, var(--lost) 55%, transparent) 0 2px, transparent 2px 5px);
}
.loss { scale: .92 1; color: color-mix(in srgb, var(--lost) 70%, var(--foreground)); font-weight: 600 }
.loss span { position: absolute; bottom: 100%; left: 50%; translate: -50% }

.marker { inset-block: 0; border-left: 1px solid var(--foreground); pointer-events: none }
.marker span {
  position: absolute; bottom: 100%; translate: -50%; padding: 0 .45rem; border-radius: 1rem;
  white-space: nowrap; background: var(--foreground); color: var(--background);
}
.marker i {
  position: absolute; width: 11px; height: 11px; translate: -6px 50%;
  border: 2px solid var(--card); border-radius: 50%; background: var(--foreground);
}

figcaption { display: flex; flex-wrap: wrap; gap: .25rem 1rem; font-size: inherit }
figcaption span { display: flex; align-items: center; gap: .4rem }
figcaption i { width: .9rem; height: .75rem }
.key-balance { height: 0; border-top: 2px solid var(--balance) }
.key-trial { height: 0; border-top: 2px dashed var(--trial) }

@container (width < 30rem) {
  .month.odd { display: none }
  .loss span { font-size: .6rem }
}
