@import "stet/look";
@palette { color: #3d84ff; gray: warm }

:root {
  --font-size: 14px;
  --font-heading: "Iowan Old Style", "Palatino Linotype", Palatino, Georgia, serif;
  --edge: 14px;
}

html, body { height: 100%; overflow: hidden; background: #10140d; }
main { color: #f3ecdc; background: none; }
main > canvas { position: fixed; inset: 0; width: 100%; height: 100%; max-width: none; touch-action: none; cursor: pointer; }
canvas:focus-visible { outline-offset: -3px; }

/* This marks the point that Enter touches. */
.aim { display: none; position: fixed; inset: 0; margin: auto; width: 18px; height: 18px; border: 2px solid #fff; border-radius: 3px; box-shadow: 0 0 0 1.5px #000; pointer-events: none; }
canvas:focus-visible + .aim { display: block; }

.panel {
  padding: 12px 16px;
  border: 1px solid #ffffff1f;
  border-radius: 14px;
  background: #17150ff0;
  box-shadow: 0 6px 24px #0007;
}
.panel p { margin: 4px 0 0; font-size: 0.85rem; line-height: 1.4; }
.panel small, .panel .hint { color: #bfb59e; }

.column {
  position: fixed;
  top: var(--edge);
  left: var(--edge);
  display: flex;
  flex-direction: column;
  gap: 8px;
  width: 310px;
  max-height: calc(100dvh - 140px);
}
h1 { margin: 0; font-size: 1.5rem; font-weight: 500; }
h1 em { color: #7fb0ff; }

h2 { margin: 0; font-family: var(--font-heading); font-size: 1.15rem; font-weight: 500; }

.card-of { display: flex; flex-direction: column; gap: 8px; }

/* Only a card that has a part that scrolls can be squeezed. */
.card-of:has(.chapters, .scrolling) { min-height: 0; }
.scrolling { min-height: 0; margin: 0 -4px; padding: 0 4px; overflow-y: auto; }
.scrolling > small { display: block; }
.scrolling .bars { margin: 6px 0 8px; }
.card-of > header { display: flex; justify-content: space-between; align-items: start; }
.card-of hgroup p { margin: 0; }

.panel .fame { margin: 0; color: #ffcf40; }
.chapters { margin: 0; padding: 0; min-height: 0; overflow-y: auto; list-style: none; }
.chapters li { display: grid; grid-template-columns: auto 1fr auto; gap: 8px; align-items: start; margin: 0; padding: 4px 0; font-size: 0.85rem; line-height: 20px; }
.chapters .theft span { color: #ffd9a0; }
.chapters small { white-space: nowrap; font-variant-numeric: tabular-nums; }
.numeral { min-width: 20px; padding: 0 4px; border-radius: 10px; color: #0d0b07; font-size: 12px; line-height: 20px; text-align: center; }

.bars { display: flex; flex: none; gap: 6px; align-items: end; height: 56px; }
.bars div { flex: 1; border-radius: 4px 4px 1px 1px; transition: height 0.3s; }
.pursuits { display: flex; justify-content: space-between; margin: 0; text-align: center; }
.pursuits dt { color: #bfb59e; font-size: 0.8rem; font-weight: 400; }
.pursuits dd { margin: 0; font-variant-numeric: tabular-nums; }

.name { min-height: 0; padding: 0; color: #a9c9ff; font: inherit; vertical-align: baseline; }
.earnings { margin: 4px 0; padding: 0; list-style: none; font-size: 0.85rem; font-variant-numeric: tabular-nums; }
.earnings li { display: grid; grid-template-columns: auto 1fr auto; gap: 6px; align-items: center; margin: 0; }
.earnings i { width: 10px; height: 10px; border-radius: 50%; }

/* page/pins.stet knows a pin's width and its rim. */
.pins { position: fixed; inset: 0; overflow: hidden; pointer-events: none; }
.pins .numeral { position: absolute; box-shadow: 0 0 0 1.5px #fff, 0 2px 6px 2px #000; }

/* page/crown.stet knows the size of its rim and its point. */
.crown { position: absolute; translate: -50% -50%; display: grid; place-items: center; aspect-ratio: 1; border-radius: 50%; background: #ffcf40; color: #2b1d00; box-shadow: 0 0 0 2px #fff, 0 0 8px 6px #000c; }
.crown.faint { opacity: 0.25; }
.crown svg { width: 20px; height: 20px; }
.crown::after { content: ""; position: absolute; top: 100%; border: 7px solid transparent; border-top: 10px solid #fff; border-bottom: 0; filter: drop-shadow(0 1px 2px #000); }

.fashion { position: fixed; top: var(--edge); right: var(--edge); width: 230px; }
.fashion:not(:has(h2)) { display: none; }
.fashion svg { display: block; width: 100%; height: 56px; margin-top: 6px; border-radius: 6px; }
.winner { display: flex; gap: 8px; justify-content: space-between; align-items: center; grid-column: 1 / -1; margin-top: 6px; }
.panel .winner p { margin: 0; }
.offers { display: grid; gap: 6px; margin-top: 8px; }

.gallery { display: flex; flex-direction: column; gap: 0; width: fit-content; max-width: min(100vw - 16px, 1120px); max-height: calc(100dvh - 32px); padding: 0; overflow: hidden; border: 1px solid #ffffff1f; background: #17150f; color: #f3ecdc; }
.gallery > header { display: flex; flex-wrap: nowrap; gap: 8px; justify-content: space-between; align-items: start; margin: 0; padding: 14px 12px 10px 20px; }
.gallery p { margin: 2px 0 0; color: #bfb59e; font-size: 0.85rem; line-height: 1.5; }
.wall { display: flex; flex-wrap: wrap; gap: 24px 20px; justify-content: center; margin: 0; padding: 6px 20px 20px; overflow-y: auto; outline: none; }
.wall figure { width: min(340px, 100%); margin: 0; }
.wall figcaption { margin-top: 8px; text-align: center; }
.wall h3 { margin: 0; color: #f3ecdc; font-family: var(--font-heading); font-size: 1.15rem; font-weight: 500; }

/* art/still_life.stet knows this shape. A trinket's button is as wide as a trinket. */
.picture { position: relative; isolation: isolate; border: 8px solid; border-color: #8a6a32 #5f4620 #4d3819 #7a5c2a; outline: 1.5px solid #d9b96c; outline-offset: -8px; background: #10140d; box-shadow: 0 0 0 1px #b9974e, 0 6px 18px #000; }
.picture canvas { display: block; width: 100%; height: auto; aspect-ratio: 4 / 5; contain: size; }
.picture button { position: absolute; translate: -50% -50%; width: 8%; min-width: 0; min-height: 0; aspect-ratio: 1; padding: 0; border-radius: 50%; background: none; }
.picture button:is(:hover, :focus-visible) { outline: 2px solid #fff; outline-offset: 1px; box-shadow: 0 0 0 5px #000a; }

.tray {
  position: fixed;
  bottom: var(--edge);
  left: min(50%, 100vw - 460px); /* This keeps it off the buttons in the corner. */
  translate: -50%;
  display: grid;
  grid-template-columns: auto auto;
  gap: 8px 16px;
  align-items: center;
  width: max-content;
}
.tray .deeds { order: 1; display: flex; gap: 6px; }
.tray .deeds button { flex: 1; }
.tray .stock { order: 2; text-align: center; }
.swatches { display: flex; gap: 8px; justify-content: space-between; }

/* A swatch is a button with four holes. */
.swatch {
  width: 28px;
  height: 28px;
  min-height: 0;
  border-radius: 50%;
  background: radial-gradient(#000a 1.3px, transparent 2px) center / 7px 7px space content-box, currentColor;
  padding: 7px;
  box-shadow: inset 0 0 0 3px #0002;
}
.swatch[aria-pressed=true] { box-shadow: inset 0 0 0 3px #0002, 0 0 0 2px #17150f, 0 0 0 4px #f3ecdc; }

.corner { position: fixed; right: var(--edge); bottom: var(--edge); display: grid; gap: 2px; justify-items: end; }

/* The zoom buttons place themselves a little way inside this box. */
.zooming { position: relative; width: 130px; height: 40px; margin: 0 -8px -8px; }
.zooming > * { border-radius: 6px; background: #17150f; }

/* Wherever the forest shows between the panels, a touch reaches it. */
.column, .corner { pointer-events: none; }
.panel, .corner .segmented, .zooming > * { pointer-events: auto; }

/* ## Smaller windows

   Every window gets just one of four layouts. The rules above are the first.

     Layout      Width        Height
     Full        860 or more  480 or more
     Low         860 or more  380 to 479
     Upright     under 860    480 or more
     Sideways    under 860    under 480, or any width and under 380

   Upright and Sideways are both for phones, and share most of their rules. Cramped is no layout,
   but a few savings for any window that's short of height. A block inside another adds to it. */

/* Low: the panels stay where they are, but the tray is a single column. */
@media (width >= 860px) and (380px <= height < 480px) {
  .premise, .gallery hgroup p, .fashion svg, .tray .segmented { display: none; }
  .tray { grid-template-columns: minmax(0, 1fr); }

  /* The lowest of these have no room for both the title and a card. */
  @media (height < 430px) {
    .column:has(.card-of) .masthead { display: none; }
  }
}

/* On a phone the panels stack at the top and the bottom, and a card takes the others' place. */
@media (width < 860px), (height < 380px) {
  :root { --edge: 8px; }
  .panel { padding: 8px 12px; }
  h1 { font-size: 1.2rem; }
  h2 { font-size: 1rem; }
  .column { width: min(100vw - 16px, 420px); max-height: 40dvh; gap: 6px; }
  .premise, .fashion .hint, .column:has(.card-of) :is(.masthead, .fashion) { display: none; }
  .fashion { position: static; width: auto; display: grid; grid-template-columns: auto 1fr; gap: 0 12px; align-items: center; }
  .scrolling .bars { height: 32px; margin: 2px 0 6px; }
  .offers { grid-column: 1 / -1; grid-auto-flow: column; margin-top: 6px; }
  .offers button { padding-inline: 4px; white-space: normal; }
  .tray { grid-template-columns: minmax(0, 1fr); gap: 6px; }

  /* The three offers have to fit in one row. */
  @media (width < 375px) {
    .offers button { font-size: 12px; }
  }

  /* Upright: the tray is in the middle, with the corner's buttons just above it. */
  @media (height >= 480px) {
    .fashion svg { height: 24px; margin: 0; }
    .tray { left: 50%; width: min(100vw - 16px, 420px); }
    .tray .segmented { width: 100%; }
    .tray .segmented button { flex: 1; }

    /* The corner has to clear the tray, so this changes if the tray's rows do. On a touch screen,
       where it's tallest, the tray is 156px high. The rest is a gap. */
    .corner { bottom: calc(var(--edge) + var(--room-for-tray, 160px)); }
  }

  /* Sideways: the tray is on the left, with the corner's buttons beside it. */
  @media (height < 480px) {
    .gallery hgroup p, .fashion svg, .tray .segmented { display: none; }
    .tray { left: var(--edge); translate: none; width: min(100vw - 162px, 420px); }

    /* Beside those buttons there's room for only four colors in a row. */
    @media (width < 470px) {
      .tray { padding: 6px; }
      .swatches { display: grid; grid-template-columns: repeat(4, auto); gap: 4px; justify-content: space-around; }
      .tray .deeds { gap: 4px; }
      .tray .deeds button { padding: 0 2px; font-size: 12px; line-height: 1.15; white-space: normal; }
    }
  }
}

/* Cramped: Low, Sideways, and an Upright window so small that the corner's buttons are below the
   column and need some of its room. */
@media (height < 480px), (width < 600px) and (height < 550px) {
  .masthead .hint, .tray .stock { display: none; }
  .corner { --room-for-tray: 136px; } /* Without the tin's count, an Upright tray is 130px high. */
  .card-of { gap: 4px; }
  .bars { height: 32px; }
}
