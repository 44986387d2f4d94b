.strips { display: grid; gap: 3px; overflow-x: auto }
.strip { display: grid; grid-template-columns: clamp(5rem, 12vw, 9rem); grid-auto-columns: minmax(1.25rem, 1fr); grid-auto-flow: column; gap: 2px }
.strip b {
  position: sticky; left: 0; align-content: center; overflow: hidden;
  font-weight: 500; text-overflow: ellipsis; white-space: nowrap; background: var(--card);
}

.dates span { padding-block: 2px; border-radius: 4px; font-size: .7rem; text-align: center; color: var(--muted-foreground) }
.dates .today { background: var(--foreground); color: var(--background) }

i { height: 1.9rem; border-radius: 4px; background: color-mix(in srgb, var(--foreground) 3%, transparent) }
.closed { background: color-mix(in srgb, var(--foreground) 9%, transparent) }
.off { background: var(--leave) }
.asked { border: 1px dashed var(--trial); background: color-mix(in srgb, var(--trial) 20%, transparent) }

/* On a phone the whole month still shows, with each name above its days and only Mondays labeled. */
@media (width < 52rem) {
  .strip { grid-template-columns: repeat(31, minmax(0, 1fr)); grid-auto-flow: row; gap: 1px }
  .strip b { grid-column: 1 / -1 }
  .dates span:not(.monday) { visibility: hidden }
  .dates .today { background: none; color: var(--foreground) }
  i { height: 1.25rem; border-radius: 2px }
}
