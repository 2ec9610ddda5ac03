@import "stet/look";
@palette { color: #e9b949; gray: warm }

:root { --font-size: 14px; --font-heading: "Iowan Old Style", Palatino, Georgia, serif; }

html, body { margin: 0; height: 100%; overflow: hidden; background: #1d3a28; }
main { height: 100%; color: #f4efe0; background: none; }
canvas { position: fixed; inset: 0; width: 100%; height: 100%; touch-action: none; }

.panel { padding: 0.5rem 0.9rem; border-radius: 12px; background: rgb(17 27 20 / 0.88); }
.apology { position: fixed; top: 45%; left: 50%; translate: -50%; }
.zoom { position: fixed; right: 0.3rem; bottom: 0.3rem; }
