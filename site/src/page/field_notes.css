.notes { width: 41rem; }
.chapter { min-height: 22rem; }
.rows { max-height: 21rem; }
dl { display: grid; grid-template-columns: auto 1fr; align-items: baseline; gap: 0.5rem 0.8rem; margin: 0; }
dt { font: 600 1rem/1.5 var(--font-sans); color: #ffd68a; }
dd { margin: 0; }
p { margin: 0.8rem 0 0; }
