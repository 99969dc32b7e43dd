@import "stet/look";
@palette { color: #e0a030; gray: warm }

html, body { margin: 0; height: 100%; overflow: hidden; background: #070914; }
main { position: fixed; inset: 0; display: flex; flex-direction: column; padding: 0.4rem 0.75rem 0.75rem; gap: 0.3rem; }
main { --cream: #f8ecd0; --gold: #f2bd58; --glass: rgb(12 11 24 / 0.84); color: var(--cream); }
#courtyard { position: fixed; inset: 0; width: 100%; height: 100%; touch-action: none; cursor: grab; }
canvas:focus-visible { outline: 3px solid var(--gold); outline-offset: -3px; }
.notice { position: fixed; inset: 45% 1rem auto; text-align: center; }

header {
  position: fixed; inset: 0.75rem auto auto 0.75rem; margin-right: 0.75rem; pointer-events: none;
  display: flex; align-items: center; gap: 0.75rem; padding: 0.55rem 1rem 0.6rem 0.7rem;
  border-radius: 1rem; background: var(--glass);
}
header h1 { margin: 0; font: 1.1rem/1.3 Georgia, serif; letter-spacing: 0.02em; color: var(--gold); }
header p { margin: 0; font-size: 0.85rem; line-height: 1.35; }
header small { display: block; font-size: 0.75rem; color: #b8b2c4; font-variant-numeric: tabular-nums; }
/* A hint about a key shows only while the key does what it says. src/enter.stet has the rule for Enter. */
canvas:not(:focus-visible) ~ header .keys { display: none; }
main:has(:focus:not(#courtyard)) header .enter { display: none; }
header svg { flex: none; width: 3rem; }
.track { fill: transparent; stroke: #6c6884; stroke-width: 0.6; transition: fill 2s; }
.track.full { fill: var(--cream); }
.paddle { fill: var(--gold); stroke: #241403; stroke-width: 0.4; }

nav {
  position: relative; pointer-events: none;
  display: flex; flex-wrap: wrap; gap: 0.4rem;
}
nav > div { display: flex; padding: 0.25rem; border-radius: 2rem; background: var(--glass); pointer-events: auto; }
nav > :first-child { margin-right: auto; }
nav button { border: 0; border-radius: 2rem; background: none; box-shadow: none; color: var(--cream); }
nav .seat { min-width: 8.8em; }
nav button:disabled { opacity: 0.45; }
nav button:enabled:hover { background: rgb(255 255 255 / 0.12); }
nav button:enabled[aria-pressed="true"] { background: var(--gold); color: #241403; }

/* A close-up has all the room that the buttons leave, however many rows they take. */
.above-buttons { position: relative; flex: 1; min-height: 0; pointer-events: none; }
.close-up {
  --picture: clamp(150px, 32vmin, 280px);
  display: grid; grid-template-columns: calc(var(--picture) * 1.3) minmax(0, 1fr); align-items: center; gap: 0.1rem 0.3rem;
  box-sizing: border-box; width: min(100%, var(--picture) * 2.3 + 1.3rem); max-height: 100%; overflow-y: auto;
  margin-left: auto; padding: 0.15rem 0.5rem 0.4rem; border-radius: 1rem; background: #0c0b18; pointer-events: auto;
}
.close-up h2 { margin: 0; font: 1.1rem/1.3 Georgia, serif; color: var(--gold); }
.close-up button { justify-self: end; min-height: 0; height: 1.75rem; padding: 0 0.5rem; border: 0; background: none; box-shadow: none; color: var(--cream); }
.close-up canvas { width: 100%; height: var(--picture); border-radius: 0.5rem; }
.close-up p { grid-column: 1 / -1; margin: 0; font-size: clamp(0.75rem, 2vmin, 0.9rem); line-height: 1.3; }

/* These buttons keep their words for screen readers alone where the words would take a second row, or hide the south wall. */
@media (max-width: 63rem), (max-width: 72rem) and (max-height: 45rem) {
  .terse span { position: absolute; width: 1px; height: 1px; overflow: hidden; clip-path: inset(50%); }
  nav > div { padding: 0.15rem; }
  nav button { padding-inline: 0.5rem; gap: 0.25rem; font-size: 0.8rem; }
}

/* In a wider window the yard can run behind the buttons, and its south wall shows between them. */
@media (max-width: 759px) {
  nav { justify-content: center; }
  nav > :first-child { margin-right: 0; }
}
