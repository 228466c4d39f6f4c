.masthead, .favorites, .label { user-select: none; }
h1, h2, p, ol { margin: 0; padding: 0; }

h1 { font: 600 1.6rem/1.2 var(--font-heading); }
.date { font-size: 0.75rem; letter-spacing: 0.08em; }
.headline { font: italic 1rem/1.3 var(--font-heading); }
.year {
  position: relative; height: 4px; margin: 0.35rem 0 0.6rem; border-radius: 2px;
  background: linear-gradient(90deg, #ffd9a0 69%, #9fe07a 72% 80%, #f08a3c 83% 87%, #cfe0ff 90%);
}
.year span {
  position: absolute; top: -3px; width: 10px; height: 10px; margin-left: -5px;
  border-radius: 50%; background: white; box-shadow: 0 0 3px #1a1530;
}

h2 { font: 0.8rem/1.5 var(--font-sans); }
li {
  display: flex; align-items: baseline; gap: 0.4rem; padding: 0.2rem 0;
  background: linear-gradient(90deg, #ff6b8e var(--share), #ffffff20 0) bottom / 100% 2px no-repeat;
}
li span { margin-left: auto; display: flex; align-self: center; align-items: center; gap: 0.25rem; color: #ffa3b8; }

.label { position: fixed; pointer-events: none; translate: -50% -100%; white-space: nowrap; }
.name {
  padding: 0.05rem 0.45rem; border-radius: 1rem;
  font-size: 0.72rem; font-weight: 600; color: #33200a; background: #ffd68ae0;
}
.sign { translate: -50% -50%; }
.unplaced { visibility: hidden; }
.pointers { position: fixed; inset: 0; width: 100%; height: 100%; pointer-events: none; stroke: #fff6de90; }
.ground {
  display: grid; text-align: center; font: italic 1.25rem/1.1 var(--font-heading);
  padding: 0.15rem 0.55rem 0.25rem; color: #fff6de;
}
.ground small { color: inherit; font-size: 0.8rem; }

@media (max-height: 500px) {
  h1, ol { display: none; }
}
