@import "stet/look";
@palette { color: #e9b949; gray: warm }

:root { --font-size: 14px; --font-heading: "Iowan Old Style", Palatino, Georgia, serif; }

html, body { margin: 0; height: 100%; overflow: hidden; background: #1d3a28; }
main { height: 100%; color: #f4efe0; background: none; }
canvas { position: fixed; inset: 0; width: 100%; height: 100%; touch-action: none; }

/* A finger that's held on the picture mustn't start to select it. */
canvas { -webkit-user-select: none; user-select: none; -webkit-touch-callout: none; }

.panel { padding: 0.5rem 0.9rem; border-radius: 12px; background: rgb(17 27 20 / 0.88); pointer-events: auto; }
.panel p { margin: 0; }
.panel button { color: inherit; }
.panel button[aria-pressed=true] { color: #1b2418; background: #f4efe0; }
.apology { position: fixed; top: 45%; left: 50%; translate: -50%; }

/* These match the middles of the ranges in picture/tints.stet. */
.winesap { --variety: #f73148; }
.golden_noble { --variety: #fbd433; }
.blue_pearmain { --variety: #32adfa; }
.black_oxford { --variety: #c655f8; }
.swatch { display: inline-block; flex: none; width: 0.85em; height: 0.85em; border-radius: 50%; background: var(--variety); }

/* THE TOP OF THE WINDOW: the calendar and the tally. */

main > header { position: fixed; inset: 0.6rem 0.6rem auto; display: flex; flex-wrap: wrap; gap: 0.4rem; justify-content: space-between; align-items: start; pointer-events: none; }
.line, .paces { display: flex; align-items: center; gap: 2px; }
.calendar { padding: 0.3rem 0.4rem 0.4rem 0.9rem; }
.calendar h1 { margin: 0 auto 0 0; font-size: 1.2rem; font-weight: 500; }
.year { margin-right: auto; padding-right: 0.4rem; white-space: nowrap; }
.season { position: relative; opacity: 0.65; }
.season[aria-current] { opacity: 1; }
.season span { position: absolute; inset: 0; }
.season i { position: absolute; left: 0; bottom: 0; height: 2px; background: #e9b949; }

.tally { padding-block: 0.35rem; font-variant-numeric: tabular-nums; }
.tally strong { color: #f3cb6b; font-size: 1.1rem; }
.figures { display: grid; grid-template-columns: min-content repeat(4, minmax(4rem, auto)); grid-auto-flow: column; gap: 0.7rem; line-height: 1.15; }
.figures > span, .figure small { font-size: 0.75rem; }
.figure b { display: block; }

/* The camera fits the trees between the header and the footer, so in a small window both shrink. */
@media (width < 980px) {
  main > header { inset: 0.3rem 0.3rem auto; flex-wrap: nowrap; gap: 0.3rem; padding-bottom: 0.3rem; }

  .calendar { flex: none; padding: 0.2rem 0.3rem; }
  .calendar h1, .year { padding-left: 0.4rem; }
  .calendar h1 { font-size: 1rem; }
  .calendar button:not(.icon) { padding-inline: 0.3rem; font-size: 0.75rem; }

  .tally { padding: 0.3rem 0.5rem; font-size: 0.75rem; }
  .tally strong { font-size: 1rem; line-height: 1; }
  .figures { display: flex; flex-wrap: wrap; justify-content: space-between; gap: 0.1rem 0.4rem; margin-top: 0.15rem; }
  .figures > span { width: min-content; }
  .figures > span, .figure small { font-size: 0.7rem; }
  .figure { position: relative; }
  .figure .swatch { position: absolute; top: 0.15em; left: 0; }
  .figure:has(.swatch) b { padding-left: 1em; }
}

@media (width < 760px) {
  /* The pace buttons go beside the menu, where the title leaves room for them. */
  .calendar { display: flex; flex-wrap: wrap; align-items: center; column-gap: 2px; width: 19.2rem; }
  .calendar h1 { position: absolute; clip-path: inset(50%); }
  .calendar .line:first-child { order: 1; margin-left: auto; }
  .calendar .line:last-child { display: contents; }
  .open-book svg { display: none; }
}

/* Here the pace buttons and the menu have to squeeze up, to share a line with the book's button. */
@media (pointer: coarse) and ((width < 360px) or (560px <= width < 760px)) {
  .calendar button.icon { width: 1.9rem; min-width: 0; }
}

@media (width < 560px) {
  main > header { flex-direction: column; align-items: stretch; }
  .calendar { width: auto; }
}

/* THE BOTTOM OF THE WINDOW, from the widest window to the narrowest.

   The caption is above the toolbar. The `corner` holds Undo and the zoom buttons, but Undo stays in
   the bottom left unless the toolbar needs that room. */

:root {
  /* How far the zoom buttons reach in from the right, and how much Undo adds when it's beside them. */
  --zoom-room: 7.3rem;
  --undo-room: 5.7rem;

  /* How far up a wide window's toolbar and caption reach. */
  --footer-room: 7rem;

  /* How far up a narrow window's toolbar reaches, with a mouse's buttons and with a finger's. */
  --toolbar-room: 3rem;
  --touch-toolbar-room: 3.75rem;
}

main > footer { position: fixed; inset: auto 0.6rem 0.6rem; display: grid; gap: 0.5rem; justify-items: center; pointer-events: none; }
.caption { display: flex; flex-wrap: wrap; align-items: center; justify-content: center; gap: 0.3rem 0.6rem; text-align: center; }
.caption, .hint-room { grid-row: 1; grid-column: 1; align-self: end; padding: 0.3rem 0.9rem; }
.hint-room { visibility: hidden; }
.hint-room::before { content: attr(data-longest); }
.corner { position: fixed; right: 0.3rem; bottom: 0.3rem; pointer-events: auto; }
.undo { position: fixed; left: 0.8rem; bottom: 0.8rem; height: 2rem; min-height: 0; font-size: 0.875rem; }
.toasts { --toasts-inset: auto 1rem var(--footer-room) auto; }

/* In a font that's too wide for it, the toolbar wraps before it would run under the zoom buttons. */
.toolbar { display: flex; flex-wrap: wrap; justify-content: center; gap: 2px; max-width: calc(100vw - 2 * var(--zoom-room)); padding: 0.35rem; }

/* The toolbar needs the zoom buttons' room, so they go above it, beside the caption. */
@media ((width < 1100px) and (pointer: coarse)) or (width < 980px) {
  main > footer { grid-template-columns: minmax(0, 1fr) auto 1fr; column-gap: 0; }
  .caption, .hint-room { grid-column: 2; }
  .corner { position: static; grid-area: 1 / 3; place-self: end; padding-left: 0.3rem; }
  .corner > :not(.undo) { position: static; }
  .toolbar { grid-column: 1 / -1; max-width: 100%; }
}

/* Undo gives up its icon, to fit beside a finger's toolbar. */
@media (980px <= width < 1050px) and (pointer: coarse) {
  .undo { padding-inline: 0.5rem; }
  .undo svg { display: none; }
}

@media (width < 980px) {
  main > footer { inset: auto 0.3rem 0.3rem; row-gap: 0.3rem; }
  .caption, .hint-room { padding-inline: 0.5rem; font-size: 0.75rem; }
  .hint-room { padding-top: 0.6rem; }
  .corner { display: flex; gap: 0.25rem; padding-top: 0.3rem; }
  .toolbar { flex-wrap: nowrap; padding: 0.2rem; }
  .toolbar button { font-size: 0.875rem; }

  /* A notice lies over the hint, and not over the trees or the corner. */
  .toasts { --corner-room: var(--zoom-room); --floor: var(--toolbar-room); --toasts-inset: auto var(--corner-room) var(--floor) 0.3rem; width: auto; }
  .toast { padding-block: 0; min-height: 2rem; font-size: 0.75rem; }

  @media (pointer: coarse) {
    .toasts { --floor: var(--touch-toolbar-room); }
  }

  /* A grain's story has buttons, so a notice goes above that. */
  @supports (anchor-name: --story) {
    .caption:has(button) { anchor-name: --story; }
    main:has(.caption button) .toasts { --floor: calc(anchor(--story top) + 0.3rem); }
  }
}

/* The toolbar fills the width, so Undo goes beside the zoom buttons. */
@media (760px <= width < 980px) {
  .undo { position: static; }
  .toasts { --corner-room: calc(var(--zoom-room) + var(--undo-room)); }
}

/* The only tool that's named is the one in hand, which gives Undo the bottom left again. */
@media (width < 760px) {
  .toolbar button { padding-inline: 0.45rem; }
  .toolbar [aria-pressed=false] span { display: none; }
  .toolbar [aria-pressed=false] { flex: 0 1 2.3rem; width: 2.3rem; min-width: 0; padding-inline: 0; }
  .undo { left: 0.3rem; }
}

/* Even that toolbar fills the width, so Undo goes above the zoom buttons. */
@media (width < 560px) {
  .corner { flex-direction: column; }
  .undo { position: static; }
}

/* THE GUIDE AND THE BOOK. */

.guide { width: 42rem; max-width: calc(100vw - 2rem); }
.guide h2 { outline: none; }
.guide > dl { display: block; columns: 16rem; column-gap: 2rem; }
.guide > p, .guide > dl { margin-block: 0.7rem; color: inherit; }

.book { width: 60rem; max-width: calc(100vw - 1rem); padding: 0 0.75rem 0.75rem; }
.book > header { display: flex; align-items: center; justify-content: space-between; gap: 0.5rem; margin: 0; padding-block: 0.6rem; }
.plantings { max-height: calc(100dvh - 7rem); }
.book h2 { margin: 0; outline: none; }
.book td:first-child { white-space: normal; }
.book td small { display: none; }
.book .row { flex-wrap: nowrap; justify-content: end; gap: 0.2rem; }
.map { display: block; width: 8.5rem; max-width: 100%; border-radius: 4px; background: #1d3a28; }
.map circle { fill: var(--variety); }
.map rect { fill: #f4efe0; }

/* The table's own cards give each figure a line, so that a phone would show one planting at a time. */
@media (width < 900px) {
  .book table, .book tbody { display: block; }
  .book thead { display: none; }
  .book tr { display: grid; grid-template-columns: 8.5rem repeat(6, 1fr); gap: 0.2rem 0.4rem; align-items: center; padding-block: 0.5rem; border-top: 1px solid rgb(255 255 255 / 0.12); }
  .book td { display: block; width: auto; min-width: 0; max-width: none; height: auto; padding: 0; border: 0; background: none; line-height: 1.2; }
  .book td:first-child { grid-area: 1 / 1 / 2 / -4; }
  .book td:last-child { grid-area: 1 / -4 / 2 / -1; }
  .book td small { display: block; font-size: 0.7rem; }
}

@media (width < 560px) {
  .book tr { grid-template-columns: minmax(0, 8.5rem) repeat(3, minmax(3.3rem, 1fr)); }
  .book td:has(.map) { grid-row: span 2; }
}
