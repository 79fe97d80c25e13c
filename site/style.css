@import "stet/look";

@palette { color: #9a4a22; gray: warm }

:root {
  --font-heading: "Iowan Old Style", "Palatino Linotype", Palatino, Georgia, serif;
  --paper: #fbf4e4;
  --ink: #33241a;
  --faded-ink: #6d5843;
}

html, body { height: 100%; overflow: hidden; background: #a4d2dc; }
canvas { position: fixed; inset: 0; width: 100%; height: 100%; touch-action: none; }
canvas:focus-visible { outline-offset: -4px; }
canvas.pointing { cursor: pointer; }

.paper {
  position: fixed;
  --secondary: #eee1c6;
  --accent: #e6d5b4;
  color: var(--ink);
  background: color-mix(in srgb, var(--paper) 96%, transparent);
  border-radius: 10px;
  box-shadow: 0 2px 14px #1c140a30;
}

dialog { color: var(--ink); background: var(--paper); }
dialog h2 { outline: none; }
dialog p { color: inherit; font: 16px/1.4 var(--font-heading); }

.apology { inset: 45% auto auto 50%; translate: -50%; padding: 1rem 1.5rem; }

.notes { top: 20px; left: 20px; width: 250px; max-height: calc(100dvh - 110px); overflow: auto; padding: 16px 18px; display: grid; gap: 10px; }
.notes > * { margin: 0; }
.notes h1 { font: italic 17px/1.2 var(--font-heading); letter-spacing: 0; color: #8c411c; }
.notes h2 { font: 600 34px/1 var(--font-heading); }
.notes h2 small { font-size: 16px; font-weight: 400; letter-spacing: 0; color: var(--faded-ink); }
.advice { font: italic 15px/1.35 var(--font-heading); }
.rival { font: 600 13px/1.3 var(--font-heading); color: #8c411c; }

/* A screen reader only announces a change to what's already there, so this stays when it's empty. */
.news { font: 600 15px/1.3 var(--font-heading); color: #8c411c; }
.notes .news:empty { position: absolute; }

.outlook { display: block; font: 12px/1.25 var(--font-sans); color: var(--faded-ink); }
.outlook.too-late { font-weight: 600; color: #a5301c; }

/* The browser's own list keeps its keys from the page, which has to read a year that's typed. */
@media not (pointer: coarse) {
  @supports (appearance: base-select) {
    select, ::picker(select) { appearance: base-select; }
    select::picker-icon, option::checkmark { display: none; }
    select { align-items: center; }
    ::picker(select) { max-height: min(21rem, 48dvh); border: 1px solid var(--faded-ink); border-radius: 6px; color: var(--ink); background: white; }
    option { padding-inline: 10px; outline-offset: -2px; }
    option:checked { background: #dbe5fb; }
  }
}

dialog.plan { --secondary: #eee1c6; --accent: #e6d5b4; display: flex; flex-direction: column; gap: 4px; width: 350px; padding: 12px 14px; }
dialog.plan::backdrop { background: none; backdrop-filter: none; }
.plan > * { flex: none; margin: 0; }
.plan header, .plan footer { display: flex; flex-direction: row; align-items: center; justify-content: space-between; gap: 8px; }
.plan h2 { margin: 0; font: 600 22px/1 var(--font-heading); }
.plan h2 small { font-size: 15px; font-weight: 400; color: var(--faded-ink); }
.plan .news { min-height: 1.3em; }
.plan .entries { flex: 1; min-height: 0; margin-bottom: 6px; padding: 0; overflow: auto; }
.plan .entries, .plan :is(th, td) { background: var(--paper); }
.plan :is(th, td) { padding: 4px 6px; }
.plan td:last-child { color: var(--faded-ink); }
.plan select { width: 6rem; }

.figures { display: grid; grid-template-columns: 1fr 1fr; gap: 8px; padding: 10px 0; border-block: 1px solid #33241a22; }
.figures dt { font-size: 12px; color: var(--faded-ink); }
.figures dd { margin: 0; font: 600 20px/1.2 var(--font-heading); font-variant-numeric: tabular-nums lining-nums; }

.grade-clear { --grade: #f6cf4a; }
.grade-sound { --grade: #8cc474; }
.grade-rustic { --grade: #7cb4dc; }
.grade-crate { --grade: #b8b0a8; }

.grades { display: grid; gap: 8px; padding: 10px 0; list-style: none; border-block: 1px solid #33241a22; }
.grades li { display: flex; justify-content: space-between; margin: 0; padding-left: 9px; border-left: 7px solid var(--grade); font: 17px/1.15 var(--font-heading); }
.grades small { display: block; font: 12px/1.2 var(--font-sans); color: var(--faded-ink); }
.grades .absent { opacity: 0.55; }

.board-card { display: grid; gap: 6px; padding: 8px 0; border-block: 1px solid #33241a22; }
.board-card > * { margin: 0; }
.board-card header { display: flex; align-items: center; justify-content: space-between; padding-left: 9px; border-left: 7px solid var(--grade); }
.board-card h3 { margin: 0; font: 600 17px/1.15 var(--font-heading); }
.board-card p { font: italic 15px/1.35 var(--font-heading); }
.knots { display: grid; gap: 4px; max-height: max(100dvh - 450px, 90px); overflow: auto; padding: 0; list-style: none; }
.knots li { margin: 0; }
.knots button { display: block; width: 100%; padding: 4px 8px; border-radius: 6px; text-align: start; background: var(--secondary); outline-offset: -2px; }
.knots [aria-pressed="true"] { background: #dbe5fb; box-shadow: inset 0 0 0 2px #1f5cff; }
.knots b { font: 600 15px/1.2 var(--font-heading); }
.knots small { display: block; font: 12px/1.25 var(--font-sans); color: var(--faded-ink); }

.chosen-limb { display: grid; grid-template-columns: 1fr 6rem 28px; align-items: center; gap: 2px 4px; padding-left: 9px; border-left: 7px solid #1f5cff; }
.chosen-limb b { font: 600 16px/1.15 var(--font-heading); white-space: nowrap; }
.chosen-limb button { justify-self: center; }
.chosen-limb .outlook { grid-column: 1 / -1; }

.tag { position: fixed; translate: -50% 3px; padding: 1px 0; text-align: center; white-space: nowrap; border-radius: 2px; font: 600 11px/1.2 var(--font-heading); color: var(--ink); background: var(--grade); pointer-events: none; }

.caption { translate: -50%; width: min(250px, 25vw, 46dvh); padding: 7px 10px; text-align: center; font: 14px/1.3 var(--font-heading); touch-action: none; }
.caption strong { display: block; }

.controls {
  inset: auto 20px 16px;
  max-width: 1020px;
  margin-inline: auto;
  padding: 10px 12px;
  display: flex;
  align-items: center;
  gap: 8px;
}

.controls button { font-size: 14px; }
.actions { display: flex; flex: none; gap: inherit; width: 15rem; }
.actions button { flex: auto; }

.controls [aria-pressed="true"] { color: var(--paper); background: var(--ink); }

.zoom { position: fixed; bottom: 78px; left: 12px; width: 120px; height: 48px; pointer-events: none; }
.zoom button { pointer-events: auto; }

.timeline { position: relative; flex: 1; height: 40px; margin-inline: 6px; }
.timeline > * { position: absolute; inset: 0; width: 100%; height: 100%; margin: 0; }
.timeline .unpruned { fill: #33241a1c; }
.timeline .grown { fill: #cf9455; }
.timeline .cut { fill: #a5301c; }
.timeline input { appearance: none; background: none; border-radius: 0; cursor: ew-resize; }
.timeline input::-webkit-slider-runnable-track { height: 100%; background: none; }
.timeline input::-webkit-slider-thumb { appearance: none; box-sizing: border-box; width: calc(100% / 35); height: 100%; margin: 0; border: 2px solid var(--ink); border-radius: 3px; background: none; box-shadow: none; }
.timeline input::-moz-range-track { background: none; }
.timeline input::-moz-range-thumb { box-sizing: border-box; width: calc(100% / 35); height: 100%; border: 2px solid var(--ink); border-radius: 3px; background: none; }

/* The rules above are for a wide window. The next two queries only hide some words, so they have no
   counterpart in layout.stet. The last three go with its shapes, and their 800, 500 and 600 pixels
   are its narrow_width, short_height and short_height_if_narrow. */

/* The chosen limb needs the verdict's room. */
@media (width < 800px) or (height < 700px) {
  .notes:has(.chosen-limb) :is(.advice, .rival) { display: none; }
}

/* The slider needs the room of the Plan button's label. */
@media (800px <= width < 1000px) {
  .open-plan span { display: none; }
}

/* Shapes narrow, narrow_upright and short: they all need smaller parts. */
@media (width < 800px) or (height < 500px) {
  .notes h2 { font-size: 22px; }
  /* The news takes the title's place, so that the notes don't grow over the picture. */
  .notes > :is(h1, .news) { grid-area: 1 / 1; }
  .notes:has(.news:not(:empty)) h1 { opacity: 0; }
  .advice, .notes .news { font-size: 14px; }
  .zoom { display: none; }
  .board-card { gap: 2px; padding: 2px 0 6px; }
  .grades { gap: 4px 16px; padding: 5px 0; }
  .grades li { font-size: 15px; }
  .grades small { display: none; }
  .caption { width: 122px; padding: 4px; font-size: 11px; line-height: 1.15; margin-top: -10px; }
  .figures { padding: 5px 0; }
  .figures dd { font-size: 17px; }
  .controls button { padding-inline: 4px; }
  .actions { width: 10.5rem; }
  .actions svg, .open-plan svg { display: none; }
}

/* Shapes narrow and narrow_upright: the notes run along the top, within notes_height or
   tall_notes_share, and the controls take two rows, within bar_height. */
@media (width < 800px) and ((orientation: portrait) or (height >= 600px)) {
  .notes { inset: 8px 8px auto; width: auto; padding: 10px 12px; gap: 6px; grid-template-columns: 1fr auto; align-items: baseline; }
  .notes > :not(h1, h2, .news) { grid-column: 1 / -1; }
  .notes:has(.board-card) { max-height: calc(43dvh - 8px); }
  .knots { max-height: max(43dvh - 172px, 60px); }
  .chosen-limb { grid-template-columns: auto 1fr 6rem auto; }
  .chosen-limb .outlook { grid-area: 1 / 2; }
  .grades { grid-template-columns: 1fr 1fr; }
  .timeline { flex-basis: 100%; order: -1; height: 34px; margin: 0 0 2px; }
  .figures { grid-template-columns: repeat(4, 1fr); }
  .controls { inset: auto 8px 8px; padding: 8px; gap: 4px 3px; flex-wrap: wrap; justify-content: space-between; }
  .controls > .icon { flex: 1 0 24px; min-width: 0; max-width: 44px; }
  dialog.plan { width: 100%; height: min(60dvh, 100dvh - 190px); }
}

/* Shape short: the notes keep within slim_notes_width, and the tree has all of the height above one
   row of controls, which keeps within slim_bar_height. */
@media (orientation: landscape) and ((height < 500px) or ((width < 800px) and (height < 600px))) {
  .notes { top: 6px; left: 6px; width: 204px; max-height: calc(100dvh - 70px); padding: 8px 10px; gap: 5px; }
  .notes h1 { font-size: 15px; }
  .notes h2 small { font-size: 14px; }
  .advice, .notes .news { font-size: 13px; line-height: 1.25; }
  .figures { gap: 2px 8px; }
  .notes:has(.board-card) h1 { position: absolute; opacity: 0; }
  .board-card h3 { font-size: 15px; }
  .knots { max-height: calc(100dvh - 170px); }
  .notes:has(.chosen-limb) .knots { max-height: calc(100dvh - 260px); }
  .chosen-limb { grid-template-columns: 1fr 5.5rem 24px; gap: 2px; padding-left: 4px; border-left-width: 4px; }
  .chosen-limb b { font-size: 14px; }
  .chosen-limb select { padding-left: 6px; }
  .chosen-limb button { width: 24px; min-width: 0; }
  .caption { width: min(24vw, 42dvh); font-size: 12px; }
  .controls { inset: auto 6px 6px; padding: 4px 6px; gap: 3px; }
  .controls > .icon { flex: none; width: clamp(32px, 5.5vw, 44px); min-width: 0; }
  .timeline { margin-inline: 2px; }
  .open-plan span { display: inline; }
  dialog.plan { display: grid; grid-template: auto auto minmax(0, 1fr) auto / auto 1fr; gap: 2px 12px; width: 420px; max-width: 100%; padding: 6px 12px; }
  .plan > :not(.worth, .news) { grid-column: 1 / -1; }
  .plan .news { align-self: center; text-align: end; font-size: 14px; }
  .plan .entries { margin-bottom: 2px; }
  .plan th { height: auto; }
}
