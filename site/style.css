@import "stet/look";
@palette { color: #f0a93c; gray: warm }

:root { --font-size: 14px; --font-heading: "Iowan Old Style", Palatino, Georgia, serif; }
html, body { margin: 0; height: 100%; overflow: hidden; background: #141a26; }
canvas { position: fixed; inset: 0; width: 100%; height: 100%; touch-action: none; }

.panel { background: rgb(26 24 40 / 0.76); border-radius: 12px; padding: 0.6rem 0.85rem; }
.no-gpu { position: fixed; top: 45%; left: 50%; translate: -50%; }

/* Each panel has a cell of its own, so none can cover another. A card that doesn't fit scrolls. */
.panels {
  position: fixed; inset: 1rem 1rem 0.75rem; display: grid; gap: 0.5rem; pointer-events: none;
  grid-template:
    "masthead favorites" auto
    "card     card"      minmax(0, 1fr)
    "hint     hint"      auto
    "tools    tools"     auto / auto 1fr;
}
.masthead { grid-area: masthead; align-self: start; width: 20rem; }
.favorites { grid-area: favorites; place-self: start end; width: 17rem; }
.bird, .notice { grid-area: card; align-self: end; width: 18rem; max-height: 100%; overflow-y: auto; }
.hint { grid-area: hint; place-self: end center; }
.tools { grid-area: tools; justify-self: center; }
.bird, .notice, .tools { pointer-events: auto; }

/* An upright phone has plenty of sky and little ground, so the card goes under the masthead. */
@media (max-width: 700px) and (min-height: 501px), (max-width: 500px) {
  .panels {
    inset: 0.5rem 0.5rem 0.75rem; gap: 0.25rem;
    grid-template:
      "masthead"  auto
      "card"      minmax(0, auto)
      "favorites" auto
      "."         minmax(var(--open-row, 0px), 1fr)
      "hint"      auto
      "tools"     auto / 100%;
  }
  .masthead { width: auto; }
  .panels:has(.bird) :is(h1, .favorites) { display: none; }

  /* This keeps the card's buttons still while the headline changes. */
  .panels:has(.bird, .notice) .headline { min-height: 3lh; }
}

/* Here there's no room for the birds beside a card, so it gives way to a row that's left open. */
@media (max-width: 500px) {
  .panels { --open-row: 5.5rem; }
  .bird, .notice { width: auto; }
}

/* Held sideways it has no sky to spare, so the card keeps to one side, in the masthead's place. */
@media (max-height: 500px) and (min-width: 501px) {
  .panels {
    inset: 0.5rem 0.5rem 0.75rem; gap: 0.25rem;
    grid-template: "masthead favorites" auto "card hint" minmax(0, 1fr) "tools tools" auto / auto 1fr;
  }
  .favorites { width: auto; }
  .bird, .notice { align-self: start; }
  .bird { grid-row: masthead / card; }
  .panels:has(.bird) .masthead { display: none; }
  .panels:not(:has(.bird, .notice)) .hint { grid-column: card / hint; }
}
