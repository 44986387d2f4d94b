@import "stet/look";

@palette { color: #0b6e8f; gray: warm }

:root {
  --font-heading: "Iowan Old Style", Charter, Georgia, serif;

  /* These mean the same on every screen. */
  --balance: light-dark(#0b6e8f, #5cc0e0);
  --leave: light-dark(#2f8f5b, #5fcf93);
  --lost: light-dark(#c77700, #f2b04a);
  --trial: light-dark(#7a4fd0, #b99cf7);
  --short: light-dark(#c93434, #f47c7c);
}

.person { display: flex; align-items: center; gap: .5rem; color: inherit; text-decoration: none }

@media (width < 62rem) { .person .wide-only { display: none } }
nav .badge { padding-inline: .4rem; border-radius: 1rem; background: var(--primary); color: var(--primary-foreground) }
.card > :is(p, header), .welcome > header > * { max-width: none; margin-block: 0 }
.card p, .list li, .who, h1 { overflow-wrap: anywhere }
.search { width: 13rem }
.pair { display: grid; grid-template-columns: repeat(auto-fit, minmax(8.5rem, 1fr)); gap: .75rem }
.week { display: grid; grid-template-columns: repeat(auto-fit, minmax(3.75rem, 1fr)); gap: .5rem; width: 100% }
.badge.waiting { color: var(--trial); background: color-mix(in srgb, var(--trial) 12%, transparent) }

/* The forecast */
.planner { display: grid; grid-template-columns: minmax(0, 1fr); gap: 1.25rem }
main > :is(.planner, .forecast) { margin-block: 1.75rem }
@media (width >= 62rem) { .planner { grid-template-columns: minmax(0, 1fr) 21.5rem } }
.planner > form { align-content: start }
.records { display: grid; grid-template-columns: repeat(auto-fit, minmax(min(27rem, 100%), 1fr)); gap: 2.5rem; align-items: start }
.records section { display: grid; grid-template-columns: minmax(0, 1fr); gap: .75rem; margin: 0; padding: 0; border: 0 }
.records > .stack { --gap: 2rem }
.records section > * { margin-block: 0 }
.list > .under-leave { padding-block-start: 0; padding-inline-start: 1.25rem; border-top: 0 }
.list > :has(+ .under-leave) { border-bottom: 0 }
.request small { white-space: normal }
@media (width < 36rem) {
  /* The buttons go below, so that the note has the whole width. */
  .request:has(> button) { flex-wrap: wrap; justify-content: end; row-gap: .25rem }
  .request:has(> button) > div { flex-basis: 100% }
}
.statement :is(th, td) { height: auto; padding: .4rem .25rem }
.statement :is(th, td):first-child { padding-inline-start: .7rem; text-align: start }
.statement :is(th, td):last-child { padding-inline-end: .7rem }
.verdict { --gap: .5rem }
.readout {
  display: flex; flex-wrap: wrap; align-items: center; gap: 1rem 1.5rem; padding: .75rem 1rem;
  border-radius: var(--radius); background: color-mix(in srgb, var(--balance) 8%, transparent);
}
.readout output { flex: 1 1 16rem; display: grid; align-content: center; min-height: 4.5rem; color: var(--muted-foreground) }
.readout strong { font-size: 1.2rem; color: var(--foreground) }

/* Requests to decide */
.inbox { display: grid; grid-template-columns: minmax(0, 1fr); gap: 1.25rem; align-items: start }
@media (width >= 56rem) { .inbox { grid-template-columns: 20rem minmax(0, 1fr) } }
.inbox > ul { display: grid; gap: .25rem; margin: 0; padding: 0; list-style: none }
.inbox li button { display: flex; align-items: center; gap: .75rem; width: 100%; padding: .6rem .75rem; border-radius: var(--radius) }
.inbox li button:is(:hover, [aria-pressed=true]) { background: color-mix(in srgb, var(--balance) 10%, transparent) }
.who { flex: 1; display: grid; min-width: 0; text-align: start }
.old-and-new { display: grid; grid-template-columns: auto minmax(0, 1fr); gap: .25rem 1rem; align-items: baseline; margin: 0 }
.old-and-new > * { margin: 0 }
.who small { color: var(--muted-foreground) }

/* Signing in */
.welcome {
  display: flex; flex-wrap: wrap; align-items: center; align-content: center; justify-content: center;
  gap: 2rem 5rem; min-height: 100dvh; padding: 1.5rem;
  background: linear-gradient(color-mix(in srgb, var(--balance) 14%, transparent), color-mix(in srgb, var(--lost) 12%, transparent));
}
.welcome > header { display: grid; gap: 1rem; max-width: 27rem }
.welcome > header svg { width: 3.5rem; height: 3.5rem; color: var(--lost) }
.welcome h1 { font-size: 2.4rem; line-height: 1.1 }
.welcome > header p { font-size: 1.1rem }
.sign-in { width: 100%; max-width: 24rem }
.signed-out { visibility: hidden }
.sign-in-again { width: 26rem; border: 0; background: none; box-shadow: none }
.sign-in-again[open] { display: grid; gap: 1rem }
.sign-in-again > .row { order: -1 }
.sign-in-again::backdrop { background: var(--background) }
fieldset[name=code] { display: contents }
