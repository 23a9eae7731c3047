@import "stet/look";

@palette { color: #b4482a; gray: warm }

:root {
  --font-heading: "Iowan Old Style", "Palatino Linotype", Georgia, serif;
  --font-size: 14px;
  --ink: #3a2418;
  --paper: #fffaf0;
  --edge: #e6d5bb;
  --crack: #c81e1e;
  --tight: #e8590c;
  --slack: #1c8fc7;
  --safe: #2b7a3d;
}

html, body { background: #f7ecd9; color: var(--ink) }

/* The page is only as wide as lets the whole canyon and its controls fit the window's height. */
main {
  max-width: clamp(68rem, (100dvh - 17rem) * 16 / 9 + 24rem, 110rem);
  margin-inline: auto;
  padding: 0.6rem 1.25rem 3rem;
  background: none;
}

main > header { display: flex; align-items: center; gap: 0.25rem }
h1 { margin: 0 auto 0 0; font-size: 1.75rem }
h2 { margin: 0; font-size: 1.15rem }
dialog.confirm h2 { margin-bottom: 0.75rem; overflow-wrap: anywhere }
[role="tablist"] { overflow-x: auto; white-space: nowrap }

.level {
  display: grid;
  grid-template-columns: minmax(0, 1fr) 20.5rem;
  align-items: start;
  gap: 1rem;
  margin-top: 0.75rem;
  padding: 0;
}

.level > * { margin: 0; border: 1px solid var(--edge); border-radius: 12px; background: var(--paper) }
.board { overflow: hidden }

/* The editor can be longer than the window, so beside the picture it scrolls by itself. */
@media (width > 60rem) {
  .level > aside:has(.editor) { max-height: calc(100dvh - 7rem); overflow-y: auto }
}

@media (max-width: 60rem) {
  main { padding-inline: 0.5rem }
  main > header { gap: 0 }
  h1 { font-size: 1.1rem }
  .level { grid-template-columns: minmax(0, 1fr) }
}

/* On a phone, upright or sideways, the picture stays in view while the rest scrolls. A sticky
   element can't leave its parent's box, so the board and the panel become one card. */
@media (max-width: 60rem) and (orientation: portrait),
  (orientation: landscape) and (max-height: 34rem) and ((max-width: 60rem) or (pointer: coarse)) {
  .level { display: flex; flex-direction: column; align-items: stretch; gap: 0; overflow: clip }
  .level { border: 1px solid var(--edge); border-radius: 12px; background: var(--paper) }
  .level > :not(.board) { border-width: 1px 0 0; border-radius: 0 }
  .board { display: contents }

  /* A slider can change the chart's height, so the chart goes below the sliders. Nor may the
     browser scroll to hold it still, which would move them. */
  .timing, .log { order: 1; overflow-anchor: none }

  /* Upright, the picture is at the top of the window, and the rest goes behind it. */
  @media (orientation: portrait) {
    .board > .stage { position: sticky; top: 0; z-index: 10 }

    /* The browser then scrolls a control to just below the picture, and not behind it. */
    html { scroll-padding-top: calc(100vw * 9 / 16) }
  }

  /* Sideways, it's at the left, and the rest is a column that's as narrow as the narrowest phone.
     layout.stet reads --is-sideways, so that the code needs no copy of the condition. */
  @media (orientation: landscape) {
    :root { --is-sideways: true; --picture-width: min(100% - 19.25rem, (100svh - 1rem) * 16 / 9) }
    main { max-width: none; padding-inline: calc(var(--picture-width) + 0.875rem) 0.375rem }
    main > header { gap: 0 }
    h1 { font-size: 1rem }
    .level > aside, .level > aside:has(.editor) { max-height: none; overflow: visible; padding: 0.75rem 0.5rem }
    .board > .notes, .board > .speckled-limit { padding-inline: 0.5rem; font-size: 0.7rem }
    .toasts { --toasts-inset: auto 0.375rem 0.5rem auto; width: 18rem }
    .level .editor input { appearance: textfield }
    .level .editor input::-webkit-inner-spin-button { display: none }

    .board > .stage {
      position: fixed;
      top: 50%;
      left: 0.375rem;
      translate: 0 -50%;
      width: var(--picture-width);
    }

    /* The picture is most of the screen, so a finger can scroll from it too. */
    .board > .stage > canvas { touch-action: pan-y pinch-zoom }
  }
}
