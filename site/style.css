@import "stet/look";

@palette { color: #3b46a8; gray: warm }

:root {
  --font-size: 14px;
  --font-heading: "Iowan Old Style", Charter, Georgia, "Liberation Serif", serif;

  --paper: light-dark(#f5f0e6, #171513);
  --floor: light-dark(#fffdf8, #23201c);
  --wall: light-dark(#4a4037, #a79b8c);
  --wood: light-dark(#eee0c8, #40362a);
  --wood-edge: light-dark(#bd9f72, #7c6646);
  --pulpit: light-dark(#7a4a21, #d9a56b);
  --speaker: light-dark(#3b46a8, #9aa5ff);
  --selected: light-dark(#f2b01e, #ffd666);

  --clear: light-dark(#2b8a72, #4cbfa0);
  --echo: light-dark(#d92d20, #ff6b5e);
  --quiet: light-dark(#2570c9, #79b4ff);
  --loud: light-dark(#b86e00, #f5b83d);
}

h2 { font-family: var(--font-heading) }

.app { display: grid; grid-template: auto minmax(0, 1fr) / minmax(0, 1fr) }
@media screen { .app { height: 100dvh } }

.app > header {
  display: flex;
  flex-wrap: wrap;
  align-items: center;
  gap: 0.25rem 1.5rem;
  padding: 0.4rem 1rem;
  border-bottom: 1px solid var(--border);
}

.app > header h1 { display: flex; align-items: center; gap: 0.5rem; margin: 0; font-size: 1.2rem }
.app > header h1 svg { color: var(--pulpit) }
.services { display: flex; align-items: center; gap: 0.5rem; min-width: 0 }
.actions { display: flex; align-items: center; gap: 0.25rem; margin-inline-start: auto }
.app > header [role=tablist] { border: 0; box-shadow: none }

.workspace { display: grid; grid-template: minmax(0, 1fr) / minmax(0, 1fr) 25rem; height: 100%; padding: 0; margin: 0 }
.hall { display: flex; flex-direction: column; gap: 0.5rem; min-width: 0; padding: 0.9rem 1.25rem; background: var(--paper) }
.toolbar { display: flex; flex-wrap: wrap; align-items: center; gap: 0.5rem }
.toolbar > .end { margin-inline-start: auto }
.toolbar p { flex: 1 1 14rem; margin: 0 }
.plan-frame { flex: 1; min-height: 0 }
#plan { user-select: none; touch-action: none }

aside { overflow-y: auto; border-left: 1px solid var(--border) }
aside > section { display: grid; grid-template-columns: minmax(0, 1fr); gap: 0.6rem; padding: 1rem; border-bottom: 1px solid var(--border) }
aside h2 { margin: 0; font-size: 1.15rem; overflow-wrap: anywhere }
.channel { display: flex; align-items: center; gap: 0.5rem }
.channel button { overflow-wrap: anywhere; text-align: start }
.channel button:hover, .channel button[aria-pressed=true] { text-decoration: underline 2px var(--selected); text-underline-offset: 4px }
aside > section > header { display: flex; align-items: center; justify-content: space-between; gap: 0.5rem }

.fields { display: grid; grid-template-columns: repeat(2, minmax(0, 1fr)); gap: 0.7rem 1rem }
.fields > .whole-row { grid-column: 1 / -1 }
.fields > .beside-field { align-self: start; margin-top: 1.9rem }

@media print {
  .app:has(> .sheets) > :is(header, main) { display: none }
}
