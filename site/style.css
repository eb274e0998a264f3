@import "stet/look";

@palette { color: #d81f16; gray: cool }

:root {
  --navy: #14294b;
  --red: #e5281e;
  --dark-red: #b8160e;
  --paper: #fbf7ec;
  --rule: 3px solid var(--navy);
  --focus-outline: 2px solid var(--red);
  --radius: 8px;
  --font-sans: "Helvetica Neue", Helvetica, Arial, sans-serif;
  --font-heading: var(--font-sans);
}

html, body { background: var(--navy); }
body { margin: 0; padding: 12px; }

/* Each section has its rules for a wide window, and then those for narrower ones. The last two
   have all that's different on a delivered card. */

/* The card */

/* The chart grows with the card's width, so the card is about as wide as the window's height has
   room for. That's never under 1040 px, so in a low window the page scrolls. */
.safety-card {
  /* The height of the margins, the heading, the controls, and the form or else the greeting and the
     print. Both were fitted by hand at 1280 by 800, with a 16 px font. They're two properties, since
     changing one at Reply or Back would restyle every part of the chart. */
  --rest-of-form: 251px;
  --rest-of-delivered: 270px;

  /* The chart is 5 by 3, and has 3.2 of the panels' 4.2 parts. This is 5 / 3 * 4.2 / 3.2, rounded. */
  --width-per-chart-height: 2.2;

  display: grid;
  grid-template-columns: minmax(0, 1fr);
  gap: 10px;
  max-width: max(1040px, (100dvh - var(--rest-of-form)) * var(--width-per-chart-height));
  margin: auto;
  padding: 0 16px 14px;
  overflow: hidden;
  border-radius: 18px;
  background: var(--paper);
  color: var(--navy);
}

.safety-card > header {
  display: flex;
  flex-wrap: wrap;
  gap: 2px 24px;
  align-items: center;
  justify-content: space-between;
  margin: 0 -16px;
  padding: 10px 20px;
  background: var(--red);
  color: white;
  font-weight: 700;
}

h1 {
  font-size: clamp(1.4rem, 6vw, 2.3rem);
  font-weight: 800;
  letter-spacing: -0.02em;
  line-height: 1.1;
  text-transform: uppercase;
}

h1, h2, p { margin: 0; }

@media (max-width: 1040px) {
  body { padding: 6px; }
  .safety-card { padding-inline: 8px; }
  .safety-card > header { margin-inline: -8px; padding-inline: 12px; }
}

@media (max-width: 520px) {
  .safety-card > header { font-size: 0.8rem; }
}

/* The form and the announcements */

/* The fields grow with the browser's font, and the message takes a row of its own when they leave
   it too little. */
.form { display: flex; flex-wrap: wrap; gap: 8px; align-items: end; }
.form .name { flex-basis: 8rem; }
.form .message { flex: 1 1 15rem; }

.form label {
  flex: 0 0 10.5rem;
  gap: 2px;
  min-width: 0;
  font-size: 0.72rem;
  font-weight: 700;
  letter-spacing: 0.08em;
  text-transform: uppercase;
}

.form :is(input, select, button) {
  height: 44px;
  border: 2px solid var(--navy);
  background-color: white;
  color: var(--navy);
  font-size: 1rem;
  font-weight: 700;
}

.form .swap { width: 44px; }
.form .name input { letter-spacing: normal; text-transform: none; }
.form .message input { font-size: 1.1rem; letter-spacing: normal; text-transform: uppercase; }

.announcements { display: flex; flex-wrap: wrap; gap: 0 1em; font-size: 1rem; font-weight: 700; }
.announcements p { overflow-wrap: anywhere; }
.apology { color: var(--dark-red); }

@media (max-width: 1040px) {
  .form { display: grid; grid-template-columns: 1fr auto 1fr; }
  .form .name + .name { grid-column: 3; }
  .form .message { grid-column: 1 / -1; }
  .form .message input { font-size: 1.3rem; letter-spacing: 0.04em; }
  .announcements { min-height: 3em; align-content: center; font-size: 0.85rem; }
}

@media (max-width: 520px) {
  .form { gap: 6px; }
  .form select { padding-inline: 6px 24px; font-weight: 400; }
  .form .swap { width: 36px; }
}

/* The pictures */

.panels { display: grid; grid-template-columns: minmax(0, 3.2fr) minmax(0, 1fr); gap: 10px; }
.chart-and-print { display: contents; }
.main-panel, .insets li { overflow: hidden; border: var(--rule); border-radius: 12px; background: white; }

/* The chart's own ring is hidden under the picture. */
.main-panel:has(.zoomable-frame:focus-visible) { outline: var(--focus-outline); outline-offset: 2px; }

/* The zoom buttons leave a transition on, which would let her get ahead of the view. */
.main-panel .zoomable.following .zoomable-picture { transition: none; }

.picture {
  display: block;
  width: 100%;
  font-weight: 700;
  stroke-linecap: round;
  stroke-linejoin: round;
}

.insets { display: grid; gap: 10px; margin: 0; padding: 0; list-style: none; }

.insets li {
  position: relative;
  display: grid;
  grid-template-rows: auto 1fr;
  margin: 0;
  container-type: inline-size;
}

.insets p {
  align-content: center;
  padding: 2px 6px;
  border-top: 2px solid var(--navy);
  font-size: max(0.72rem, 4.7cqi);
  font-weight: 700;
  line-height: 1.2;
  text-align: center;
}

.numeral {
  position: absolute;
  width: 1.45em;
  border-bottom-right-radius: 8px;
  background: var(--navy);
  color: white;
  font-size: clamp(0.9rem, 6.5cqi, 1.2rem);
  line-height: 1.45;
  text-align: center;
}

@media (max-width: 1040px) {
  .panels { grid-template-columns: minmax(0, 1fr); }
  .insets { grid-template-columns: repeat(3, 1fr); gap: 6px; }
}

/* On a small chart, the zoom buttons could cover her arrival. A layout then takes them off it, and
   sets --has-strip to 1 for the ruled strip that they stand in. */
.main-panel .zoomable .zoomable-buttons {
  --has-strip: 0;
  justify-content: end;
  padding: calc(4px * var(--has-strip));
  border-top: calc(2px * var(--has-strip)) solid var(--navy);
}

@media (max-width: 45em) {
  .main-panel .zoomable .zoomable-buttons { position: static; --has-strip: 1; }
}

/* The controls */

.controls { display: flex; flex-wrap: wrap; gap: 8px; align-items: center; }
.controls input { flex: 1 1 3rem; width: auto; min-width: 0; margin-inline: 8px; }
.controls input:focus-visible { outline: var(--focus-outline); outline-offset: 2px; }
.controls button { height: 40px; border: 2px solid var(--navy); font-weight: 700; }
.controls .icon { width: 40px; }
.controls .reply { min-width: 10rem; font-size: 1.15rem; }
.controls [aria-pressed="true"] { background: var(--navy); color: white; }

/* This unseen square takes the second click of a double click on Reply, as reply.stet explains. It's
   centred on the first click, and is large enough for a hand that drifts. */
.second-click { position: fixed; z-index: 10; width: 80px; height: 80px; translate: -50% -50%; }

/* In its usual corner, a toast would cover the buttons. */
.toasts { --toasts-inset: 1rem 1rem auto auto; overflow-wrap: anywhere; }

@media (max-width: 520px) {
  .controls { gap: 6px; }
  .controls [aria-pressed] { flex: auto; padding-inline: 4px; }
  .controls input { flex-basis: 90%; }

  /* These are Copy link, Save poster and Reply. */
  .controls .sending { flex: 1 1 40%; }
}

/* The delivered card: its words */

.dedication { font-size: clamp(1.2rem, 4vw, 1.75rem); font-weight: 800; line-height: 1.15; }
.print { font-size: clamp(0.95rem, 2vw, 1.3rem); font-weight: 800; line-height: 1.25; }
.cut-notice { color: var(--dark-red); font-style: italic; font-weight: 700; }
.dedication, .reserved { overflow-wrap: anywhere; }

/* Names can be any width, so they scroll sooner than push the chart out of the window. The padding
   is for accents. */
.greeting {
  display: grid;
  gap: inherit;
  max-height: 8.5rem;
  margin-top: -6px;
  padding-top: 6px;
  overflow-y: auto;
}

/* An unseen copy of the last words lies under the present ones. */
.reserved { display: grid; }
.reserved::before { content: attr(data-room); visibility: hidden; }
.reserved::before, .reserved > p { grid-area: 1 / 1; }

/* The delivered card: its layout
   - In a large window it's laid out as the form is, with the print under the chart and the insets.
   - In a smaller one that's upright, everything is in one column.
   - In a smaller one that's wider than it's tall, the chart and the print stay on the left. */

.safety-card.delivered {
  max-width: max(1040px, (100dvh - var(--rest-of-delivered)) * var(--width-per-chart-height));
}

@media (width > 1040px) and (height >= 700px) {
  .print { grid-area: 2 / 1 / auto / -1; }
}

/* In both smaller layouts, the panels take their places in the card's own grid. The insets go last,
   so that the controls show without scrolling. */
@media (width <= 1040px) or (height < 700px) {
  .delivered .panels { display: contents; }
  .delivered .insets { order: 1; gap: 6px; }
}

/* One column */
@media (orientation: portrait) and (width <= 1040px) {
  .greeting { max-height: 12rem; }
}

@media (orientation: portrait) and (width <= 520px) {
  .safety-card.delivered { gap: 6px; }
}

/* The chart on the left, where it stays in view while the rest scrolls beside it */
@media (orientation: landscape) and ((width <= 1040px) or (height < 700px)) {
  body:has(.delivered) { padding: 6px; }

  .safety-card.delivered {
    /* The margins and the zoom buttons take 72 px, and the longest print takes up to 5rem. */
    --chart-height: calc(100dvh - 72px - 5rem);
    --chart-width: calc(var(--chart-height) * 5 / 3);

    /* The words and the controls get about a third of the card, or more if the chart leaves it. */
    --least-side-width: clamp(270px, 33%, 400px);

    grid-template-columns: minmax(0, var(--chart-width)) minmax(var(--least-side-width), 1fr);
    grid-template-rows: auto auto auto 1fr;
    gap: 6px 10px;
    max-width: calc(var(--chart-width) + 30rem);
    padding: 0 8px 8px;
    overflow: clip;
  }

  .delivered .chart-and-print {
    position: sticky;
    top: 6px;
    display: grid;
    grid-area: 1 / 1 / -1;
    gap: 4px;
    align-self: start;
    padding-top: 6px;
  }

  .delivered .main-panel .zoomable .zoomable-buttons { position: static; --has-strip: 1; }
  .print { font-size: clamp(0.85rem, 2.8dvh, 1.3rem); }

  .delivered > header { margin-inline: 0 -8px; padding: 6px 12px; border-bottom-left-radius: 12px; }
  .delivered h1 { font-size: clamp(1rem, 2.2vw, 1.6rem); }
  .dedication { font-size: clamp(1rem, 5dvh, 1.75rem); }
  .delivered .announcements { min-height: 0; line-height: 1.3; }

  /* The controls take three rows at most. The greeting leaves 200 px for those and the heading. */
  .greeting { max-height: max(4rem, 100dvh - 200px); }
  .delivered .controls { gap: 4px; }
  .delivered .controls button:not(.icon) { flex: auto; min-width: 0; padding: 0 6px; font-size: 0.9rem; }
  .delivered .controls input { flex-basis: 35%; }
  .delivered .controls .sending svg { display: none; }

  /* The insets share a row if it's 340 px wide, and otherwise have one each. The shortfall is
     multiplied so that even a pixel of it takes an inset's least width to 100%. With none, that
     width is 30%, and three fit. */
  .delivered .insets {
    --shortfall: calc(340px - 100%);
    --least-inset-width: clamp(30%, var(--shortfall) * 999, 100%);
    grid-template-columns: repeat(auto-fit, minmax(var(--least-inset-width), 1fr));
    align-content: start;
  }
}
