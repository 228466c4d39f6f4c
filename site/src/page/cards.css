.bird, .notice { position: relative; }
.close { position: absolute; top: 0.4rem; right: 0.4rem; }
h2 { margin: 0; font: 600 1.15rem/1.4 var(--font-heading); }
p { margin: 0 0 0.4rem; color: #ffd68a; }
.notice p { margin: 0 1.5rem 0 0; }

dl { display: grid; grid-template-columns: auto 1fr; align-items: center; gap: 0.1rem 0.8rem; margin: 0 0 0.6rem; }
dd { margin: 0; }
dl + button { background: #ffffff26; }
meter { width: 100%; }

ol { margin: 0; padding: 0; }
li { display: flex; flex-wrap: wrap; align-items: center; gap: 0 0.4rem; margin-bottom: 0.4rem; }
small.effort { margin-left: auto; }
.effort { color: #ffb648; }
.company { color: #7fdcf5; }
.chosen { display: flex; color: #ff6b8e; }
.bar { display: flex; width: 100%; height: 5px; }
.bar i { background: currentColor; }

/* This leaves room for a touch screen's larger button. */
@media (pointer: coarse) {
  .notice { min-height: 3rem; }
  .notice p { margin-right: 2rem; }
}

@media (max-width: 700px), (max-height: 500px) {
  .bird { background: #1f1d30; }
}

@media (max-height: 500px) {
  .bird p, dl { margin-bottom: 0.2rem; row-gap: 0; }
  .bird :is(h2, p, dt, dd) { line-height: 1.2; }
}
