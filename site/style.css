@import "stet/look";
@palette { color: #e9b949; gray: warm }

:root { --font-size: 14px; --font-heading: "Iowan Old Style", Palatino, Georgia, serif; }

html, body { margin: 0; height: 100%; overflow: hidden; background: #1d3a28; }
main { height: 100%; color: #f4efe0; background: none; }
canvas { position: fixed; inset: 0; width: 100%; height: 100%; touch-action: none; }

.panel { padding: 0.5rem 0.9rem; border-radius: 12px; background: rgb(17 27 20 / 0.88); }
.apology { position: fixed; top: 45%; left: 50%; translate: -50%; }
.zoom { position: fixed; right: 0.3rem; bottom: 0.3rem; }

/* These match the middles of the ranges in picture/tints.stet. */
.winesap { --variety: #f73148; }
.golden_noble { --variety: #fbd433; }
.blue_pearmain { --variety: #32adfa; }
.black_oxford { --variety: #c655f8; }
.swatch { display: inline-block; flex: none; width: 0.85em; height: 0.85em; border-radius: 50%; background: var(--variety); }

main > footer { position: fixed; inset: auto 0.6rem 0.6rem; display: grid; gap: 0.5rem; justify-items: center; pointer-events: none; }
.panel { pointer-events: auto; }
.panel button { color: inherit; }
.panel button[aria-pressed=true] { color: #1b2418; background: #f4efe0; }
.toolbar { display: flex; flex-wrap: wrap; justify-content: center; gap: 2px; padding: 0.35rem; }
