@import "stet/look";
@palette { color: #f0a93c; gray: warm }

:root { --font-size: 14px; --font-heading: "Iowan Old Style", Palatino, Georgia, serif; }
html, body { margin: 0; height: 100%; overflow: hidden; background: #141a26; }
canvas { position: fixed; inset: 0; width: 100%; height: 100%; touch-action: none; }

.panel { background: rgb(26 24 40 / 0.76); border-radius: 12px; padding: 0.6rem 0.85rem; }
.no-gpu { position: fixed; top: 45%; left: 50%; translate: -50%; }
