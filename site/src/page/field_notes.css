.notes { width: 41rem; }
.chapter { min-height: 22rem; }
.rows { max-height: 21rem; }
dl { display: grid; grid-template-columns: auto 1fr; align-items: baseline; gap: 0.2rem 0.8rem; margin: 0; }
dt { font: 600 1rem/1.5 var(--font-sans); color: #ffd68a; }
dd { margin: 0; }
b { color: #ffd68a; }
.other { margin-left: 0.4rem; font-size: 0.9rem; white-space: nowrap; color: #ffc766; }
p { margin: 0.5rem 0 0; }

/* Where the columns' own widths don't fit, each takes what it needs, with its arrow under its name. */
@media (max-width: 700px) {
  .notes { padding-inline: 0.75rem; }
  .rows :global(table) { table-layout: auto; width: 100%; min-width: 0; }
  .rows :global(:is(th, td)) {
    width: auto; min-width: 0; max-width: none; padding-inline: 0.15rem; text-align: center;
  }
  .rows :global(th) { vertical-align: top; }
  .rows :global(th button) {
    flex-direction: column; gap: 0; height: auto; margin: 0 auto; padding: 0; text-align: center;
  }
  .rows :global(th button span) { white-space: normal; }
}
