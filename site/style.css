@import "stet/look";
@palette { color: #e0a030; gray: warm }

html, body { margin: 0; height: 100%; overflow: hidden; background: #070914; }
main { --cream: #f8ecd0; --gold: #f2bd58; --glass: rgb(12 11 24 / 0.84); color: var(--cream); }
canvas { position: fixed; inset: 0; width: 100%; height: 100%; touch-action: none; cursor: grab; }
.notice { position: fixed; inset: 45% 1rem auto; text-align: center; }

nav {
  position: fixed; inset: auto 0.75rem 0.75rem; pointer-events: none;
  display: flex; flex-wrap: wrap; justify-content: space-between; gap: 0.4rem;
}
nav > div { display: flex; padding: 0.25rem; border-radius: 2rem; background: var(--glass); pointer-events: auto; }
nav button { border: 0; border-radius: 2rem; background: none; box-shadow: none; color: var(--cream); }
nav button:hover { background: rgb(255 255 255 / 0.12); }
nav button[aria-pressed="true"] { background: var(--gold); color: #241403; }

/* On a phone, these buttons keep their words for screen readers alone. */
@media (max-width: 52rem) {
  .terse span { position: absolute; width: 1px; height: 1px; overflow: hidden; clip-path: inset(50%); }
  nav { justify-content: center; }
}
