@import "stet/look";

@palette { color: #3b46a8; gray: warm }

:root {
  --font-size: 14px;
  --font-heading: "Iowan Old Style", Charter, Georgia, "Liberation Serif", serif;

  --paper: light-dark(#f5f0e6, #171513);
  --floor: light-dark(#fffdf8, #23201c);
  --wall: light-dark(#4a4037, #a79b8c);
  --wood: light-dark(#eee0c8, #40362a);
  --wood-edge: light-dark(#bd9f72, #7c6646);
  --pulpit: light-dark(#7a4a21, #d9a56b);
  --speaker: light-dark(#3b46a8, #9aa5ff);
  --picked: light-dark(#f2b01e, #ffd666);

  --clear: light-dark(#2b8a72, #4cbfa0);
  --echo: light-dark(#d92d20, #ff6b5e);
  --quiet: light-dark(#2570c9, #79b4ff);
  --loud: light-dark(#b86e00, #f5b83d);
}

h2 { font-family: var(--font-heading) }

.app { display: grid; grid-template: auto minmax(0, 1fr) / minmax(0, 1fr) }

.app > header {
  display: flex;
  flex-wrap: wrap;
  align-items: center;
  gap: 0.25rem 1.5rem;
  padding: 0.4rem 1rem;
  border-bottom: 1px solid var(--border);
}

.app > header h1 { display: flex; align-items: center; gap: 0.5rem; margin: 0; font-size: 1.2rem }
.app > header h1 svg { color: var(--pulpit) }
.services { display: flex; align-items: center; gap: 0.5rem; min-width: 0 }
.actions { display: flex; align-items: center; gap: 0.25rem; margin-inline-start: auto }
.app > header [role=tablist] { border: 0; box-shadow: none }

.workspace { margin: 0; padding: 0 }
.hall, .above-plan, .below-plan { display: flex; flex-direction: column; gap: 0.5rem }
.hall { min-width: 0; padding: 0.9rem 1.25rem; background: var(--paper) }
.toolbar { display: flex; flex-wrap: wrap; align-items: center; gap: 0.5rem }
.toolbar > .end { position: relative; margin-inline-start: auto }
.toolbar p { flex: 1 1 14rem; margin: 0 }

/* It takes no room, so that nothing moves when a clap ends. */
.stopwatch { position: absolute; inset-inline-end: 100%; padding: 0.4rem 0.5rem; background: var(--paper); white-space: nowrap; pointer-events: none }

/* The zoom buttons move down beside the legend, where they cover no seats. */
.plan-frame :has(> [aria-label="Zoom in"]) { inset: auto 0 -2.4rem auto }
.below-plan > .legend { align-content: center; min-height: 2rem; margin-inline-end: 7.5rem }
#plan { display: block; width: 100%; height: 100%; user-select: none; touch-action: none }

aside > section { display: grid; grid-template-columns: minmax(0, 1fr); gap: 0.6rem; padding: 1rem; border-bottom: 1px solid var(--border) }
aside h2 { margin: 0; font-size: 1.15rem; overflow-wrap: anywhere }
.channel { display: flex; align-items: center; gap: 0.5rem }
.channel button { overflow-wrap: anywhere; text-align: start }
.channel button:hover, .channel button[aria-pressed=true] { text-decoration: underline 2px var(--picked); text-underline-offset: 4px }
aside > section > header { display: flex; align-items: center; justify-content: space-between; gap: 0.5rem }

.arrivals { --popover-width: 28rem }

.fields { display: grid; grid-template-columns: repeat(2, minmax(0, 1fr)); gap: 0.7rem 1rem }
.fields > .whole-row { grid-column: 1 / -1 }
.fields > .beside-field { align-self: start; margin-top: 1.9rem }

/* While state/layout.stet holds these at their heights, what doesn't fit waits for the release. */
.held :is(.below-plan, #desk, .fields > *) { overflow: clip; overflow-clip-margin: 0.25rem }

/* Nor may the browser scroll to follow something that moves within one of them. */
.held, .held :is(.hall, aside, #details) { overflow-anchor: none }

/* In a large window everything is in view at once, and only the side panel scrolls. */
@media screen and (min-width: 961px) {
  .app { height: 100dvh }
  .workspace { display: grid; grid-template: minmax(0, 1fr) / minmax(0, 1fr) clamp(22rem, 28vw, 26rem); height: 100% }
  .hall { overflow-y: auto }
  .plan-frame { flex: 1 0 0; min-height: 20rem }
  aside { overflow-y: auto; border-left: 1px solid var(--border) }

  /* The details stay in view under a long table of speakers. */
  #details { position: sticky; bottom: 0; z-index: 3; max-height: 75%; overflow-y: auto; margin-top: -1px; border-top: 1px solid var(--border); background: var(--background) }
}

@media print, (max-width: 960px) {
  .plan-frame { height: min(70dvh, 20vw + 11rem) }
  aside { display: flex; flex-direction: column }
  .held aside { overflow: clip }
  #details { order: -1 }
}

@media screen and (max-width: 640px) {
  .app > header { column-gap: 0.25rem }
  .app > header h1 { font-size: 1rem }
  .app > header h1 svg { display: none }
  .services { order: 1; width: 100% }
  .hall { padding-inline: 0.6rem }
}

@media print {
  .app:has(> .sheets) > :is(header, main) { display: none }
}
