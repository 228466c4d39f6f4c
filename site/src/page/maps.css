label { display: flex; align-items: center; gap: 0.75rem; margin: 0 0 0.5rem; }
output { min-width: 4rem; font-weight: 600; white-space: nowrap; }
input { flex: 1; min-width: 0; }

.maps { display: grid; grid-template-columns: repeat(auto-fit, minmax(min(17rem, 100%), 1fr)); gap: 0.75rem; }
figure { margin: 0; }
h3 { margin: 0; font: 600 1rem/1.5 var(--font-heading); color: #ffd68a; }
/* Room for two lines keeps the slider still as the caption changes. */
figcaption { min-height: 2lh; margin: 0.25rem 0 0; font-size: 0.8rem; color: inherit; }
.muted { margin: 0.25rem 0 0; font-size: 0.8rem; }

svg { display: block; width: 100%; border-radius: 8px; background: #1d2b22; }
.thicket { fill: #3f7a48; }
.outline { fill: none; stroke: #b9c6bc; stroke-width: 0.2; stroke-dasharray: 0.8 0.6; }
.outline.tradition { fill: #ffc76618; stroke: #ffc766; stroke-width: 0.45; stroke-dasharray: none; }
.outline line { stroke-width: 0.2; }
.disc { fill: #c2335cb0; stroke: #ffa3b8; stroke-width: 0.15; }

/* A dark edge keeps each letter readable over any disc or line. */
text {
  text-anchor: middle; dominant-baseline: central; fill: white;
  paint-order: stroke; stroke: #1d2b22; stroke-width: 0.35; stroke-linejoin: round;
}
.count { font-weight: 600; }
.place { fill: #dfe7e0; stroke-width: 0.9; }
.place.tradition { fill: #ffc766; font-weight: 700; }
