.hint {
  margin: 0; text-align: center; font: italic 1.15rem/1.3 var(--font-heading);
  padding-block: 0.2rem; color: white;
}
.tools {
  display: flex; flex-wrap: wrap; justify-content: center; align-items: center; gap: 0.25rem;
  padding: 0.4rem;
}
label { display: flex; align-items: center; gap: 0.5rem; margin: 0 0.25rem; white-space: nowrap; }
input { width: 5rem; }
output { width: 2.2rem; }
button[aria-pressed="true"] { color: #ffc766; background: #ffffff20; }

@media (max-width: 700px), (max-height: 500px) {
  .hint { font-size: 0.9rem; }
}
