.hint {
  margin: 0; text-align: center; font: italic 1.15rem/1.3 var(--font-heading);
  color: white; text-shadow: 0 1px 2px black, 0 0 10px black;
}
.tools {
  display: flex; flex-wrap: wrap; justify-content: center; align-items: center; gap: 0.25rem;
  padding: 0.4rem;
}
label { display: flex; align-items: center; gap: 0.5rem; margin: 0 0.25rem; white-space: nowrap; }
input { width: 5rem; }
output { width: 2.2rem; }
button[aria-pressed="true"] { color: #ffc766; background: #ffffff20; }
