.hint {
  margin: 0; text-align: center; font: italic 1.15rem/1.3 var(--font-heading);
  padding-block: 0.2rem; color: white;
}
.other { font-style: normal; font-weight: 600; color: #ffc766; }
.tools {
  display: flex; flex-wrap: wrap; justify-content: center; align-items: center; gap: 0.25rem;
  padding: 0.4rem;
}
label { display: flex; align-items: center; gap: 0.5rem; margin: 0 0.25rem; white-space: nowrap; }
input { width: 5rem; }
output { width: 2.2rem; }
button[aria-pressed="true"] { color: #ffc766; background: #ffffff20; }

/* Here its icon would cost the toolbar another row. */
@media (max-width: 920px) {
  .tools .clap { padding: 0 0.25rem; }
  .clap :global(svg) { display: none; }
}

/* Here its words would cost the toolbar another row. */
@media (max-width: 860px) {
  .tools .switch { width: 2.25rem; padding: 0; }
  .switch span { display: none; }
}

/* A touch screen's buttons are larger, and here the toolbar would hide the dancers. */
@media (max-width: 700px), (max-height: 500px) {
  .hint { font-size: 0.9rem; }
  .tools { gap: 0.125rem; padding: 0.25rem; }
  .tools button { height: 2.25rem; min-height: 0; padding-inline: 0.4rem; font-size: 14px; }
  .tools :is(.icon, .switch) { width: 2.25rem; min-width: 0; padding: 0; }
  .tools :is(label, input) { min-height: 0; font-size: 14px; }
}

/* Here these icons would cost the toolbar another row. */
@media (max-width: 700px) {
  .worded :global(svg) { display: none; }
}

/* This keeps it to two rows. */
@media (max-width: 380px) {
  .tools { column-gap: 0; }
  .tools :is(.icon, .switch) { width: 2rem; }
  .tools label { gap: 0.25rem; margin: 0; }
  input { width: 3rem; }
  output { width: 1.9rem; }
}
