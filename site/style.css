@import "stet/look";

@palette { color: #e8456f }

/* Each part of the page has one section, which ends with what changes on other screens. A screen up
   to 860px wide is a phone's. With a touch screen its buttons and sliders are larger, and their room
   comes out of the gaps. */

:root {
  --font-heading: "Iowan Old Style", "Palatino Linotype", Palatino, Georgia, serif;
  --radius: 12px;
  --cream: #fff4e2;
  --rose: #ff7c9c;
  --gold: #f2c66d;
  --faint: #d5b3c4;
  --paper: #fffaf4;
  --ink: #4a1730;
  --soft-ink: #9a4a6a;
  --heart: #ff5582;
  --unlit: rgb(190 140 165 / 0.35);
  --panel: rgb(255 235 245 / 0.07);
  --panel-hover: rgb(255 235 245 / 0.16);
  --panel-edge: rgb(255 235 245 / 0.2);
  --dialog: #3a1531;
}

/* ---- The page ---- */

body {
  background: radial-gradient(ellipse 70% 75% at 33% 52%, #642547, #33132b 60%, #1f0c1d) fixed #1f0c1d;
}

.table {
  max-width: 1400px;
  min-height: 100dvh;
  margin: auto;
  padding: 14px 28px;
  display: flex;
  flex-direction: column;
  gap: 10px;
  color: var(--cream);
  background: none;
}

.table button:not(.primary, .ghost, .plain, th *) {
  border-color: var(--panel-edge);
  background: var(--panel);
  color: inherit;
}

.table button:not(.primary, .ghost, .plain, th *):hover { background: var(--panel-hover); }

/* The stage is on the left, and the order is read down the right. */
main {
  flex: 1;
  display: grid;
  grid-template:
    "stage ." 1fr
    "stage suitor"
    "stage cards"
    "stage controls"
    "stage ." 1fr / minmax(0, 1fr) 400px;
  gap: 12px 24px;
}

@media (min-width: 861px) and (max-height: 680px) {
  .table { padding-block: 8px; }
  main { row-gap: 8px; }
}

@media (max-width: 860px) {
  .table { gap: 6px; padding: 6px 12px; }

  main {
    flex: none;
    grid-template: "suitor" "cards" "stage" "controls" / minmax(0, 1fr);
    gap: 4px;
    width: min(100%, 520px);
    margin-inline: auto;
  }
}

@media (max-width: 860px) and (pointer: coarse) {
  .table { gap: 4px; padding-block: 2px; }
  main { gap: 0; }
}

/* ---- A row of hearts ---- */

.hearts,
.hearts span {
  display: inline-flex;
  gap: 0.1em;
}

.hearts svg {
  width: 1em;
  height: 1em;
  fill: var(--unlit);
  stroke: none;
}

.hearts .earned svg { fill: var(--heart); }

/* ---- The header: the title or the banquet's standing, the notice over it, and the tools ---- */

header {
  display: flex;
  flex-wrap: wrap;
  align-items: center;
  gap: 8px 20px;
}

hgroup {
  display: block;
  margin-inline-end: auto;
}

hgroup p {
  margin: 0;
  color: var(--faint);
  font-size: 0.85rem;
}

h1 {
  margin: 0;
  font-size: 1.7rem;
  font-weight: 600;
}

h1 em {
  color: var(--rose);
  font-weight: 400;
}

.banquet-bar p { color: var(--cream); font-weight: 600; }
.puddings { display: inline-flex; margin-inline-end: 6px; color: var(--gold); vertical-align: -0.15em; }
.puddings span { display: flex; }
.puddings svg { width: 1.1em; height: 1.1em; }
.puddings .used { color: var(--unlit); }

/* It lies over the title, where it covers no control, even on a phone. */
.unsaved {
  position: fixed;
  z-index: 1;
  display: flex;
  align-items: center;
  width: 280px;
  padding: 7px 4px 7px 12px;
  border: 1px solid var(--gold);
  border-radius: var(--radius);
  background: var(--gold);
  color: var(--ink);
  font-size: 0.9rem;
  line-height: 1.2;
}

.unsaved button { flex: none; height: 40px; padding-inline: 8px; color: inherit; text-decoration: underline; }

.tools { display: flex; }
.tools button[aria-pressed]:not(:hover) { background: none; }

/* A high-contrast theme leaves a pressed button's colors to the page. */
@media (forced-colors: active) {
  .tools button[aria-pressed=true]:not(:hover) { background: Highlight; color: HighlightText; }
}

@media (max-width: 1240px) {
  .puddings { display: none; }
}

@media (max-width: 860px) {
  header { gap: 4px 0; }
  h1 { font-size: min(1.3rem, 5vw); }
  hgroup { flex: 1; }
  hgroup p { font-size: 0.75rem; }
  .banquet-bar h1 { font-size: min(1.15rem, 4.7vw); }
  .banquet-bar p { font-size: 0.85rem; }
  .unsaved { width: min(280px, 100vw - 160px); padding: 0 0 0 8px; font-size: 0.8rem; }
}

@media (max-width: 860px) and (pointer: coarse) {
  header { gap: 0; }
  hgroup p { font-size: 0.72rem; }
}

/* ---- The header's menu of orders ---- */

nav {
  display: flex;
  gap: 4px;
}

.order {
  display: grid;
  justify-items: center;
  gap: 1px;
  width: 42px;
  padding: 4px 0 6px;
  border-radius: 10px;
  background: var(--panel);
  color: inherit;
  font-size: 0.85rem;
  font-weight: 600;
}

.order:hover { background: var(--panel-hover); }
.order.by-eye { color: var(--gold); }
.order:not(.by-eye) + .by-eye { margin-inline-start: 10px; }
.order[aria-current] { box-shadow: inset 0 0 0 1.5px var(--rose); }

.order.banquet { width: 58px; }
.order > svg { width: 1.2em; height: 1.2em; }
.order small { color: var(--faint); font-size: 10px; line-height: 1; }
.order .hearts { font-size: 9px; }

/* A high-contrast theme leaves the current button's colors to the page. */
@media (forced-colors: active) {
  .order[aria-current] { background: ButtonFace; color: ButtonText; box-shadow: inset 0 0 0 2px Highlight; }
  .order small { color: inherit; }
}

@media (max-width: 1240px) {
  .order { width: 35px; }
}

@media (max-width: 860px) {
  nav {
    order: 1;
    width: 100%;
    gap: 2px;
  }

  .order {
    flex: 1;
    width: 0;
    min-width: 0;
  }

  .order.banquet { flex: none; width: 42px; }
  .order.banquet small { font-size: 9px; }
  .order .hearts { font-size: 6.5px; }
  .order:not(.by-eye) + .by-eye { margin-inline-start: 4px; }
}

/* ---- The stage ---- */

.stage {
  grid-area: stage;
  place-self: center;
  width: min(100%, max(420px, (100dvh - 150px) * 1.25));
}

#stage {
  display: block;
  width: 100%;
  touch-action: none;
  cursor: grab;
}

#stage.on-handle { cursor: move; }
.stage.cut #stage { cursor: default; }
.stage.cut footer { visibility: hidden; }

.stage footer {
  display: flex;
  flex-wrap: wrap;
  align-items: center;
  justify-content: center;
  gap: 6px 8px;
}

.stage footer p {
  margin: 0 8px 0 0;
  color: var(--faint);
  font-size: 0.82rem;
}

/* The buttons go in corners that the picture leaves empty. */
@media (max-width: 860px) {
  .stage { position: relative; }
  .stage footer { position: absolute; inset: auto 0 0; justify-content: space-between; pointer-events: none; }
  .stage footer button { pointer-events: auto; }
  .stage footer p { display: none; }
}

/* ---- The cards ---- */

.cards {
  grid-area: cards;
  display: grid;
  grid-template-columns: 1fr 1fr;
  gap: 8px 12px;
}

.cards figure {
  position: relative;
  display: grid;
  align-content: start;
  gap: 0;
  margin: 0;
  padding: 8px 6px;
  border-radius: var(--radius);
  background: var(--paper);
  color: var(--ink);
  text-align: center;
  box-shadow: 0 6px 20px rgb(0 0 0 / 0.3);
}

.cards h2 {
  margin: 0;
  color: var(--soft-ink);
  font: 700 0.7rem/1.2 var(--font-sans);
  letter-spacing: 0.14em;
  text-transform: uppercase;
}

.cards canvas {
  width: min(100%, 168px);
  margin: auto;
}

.cards figcaption {
  margin: 0;
  color: inherit;
  font-size: 0.8rem;
  font-weight: 600;
  font-variant-numeric: tabular-nums;
  white-space: nowrap;
}

.cards .covered {
  outline: 1.5px dashed rgb(255 235 245 / 0.3);
  background: var(--panel);
  color: var(--faint);
  box-shadow: none;
}

.cards .covered h2 { color: inherit; }

.covered svg {
  position: absolute;
  inset: 0;
  width: 48px;
  height: 48px;
  margin: auto;
  opacity: 0.6;
}

.cards .last-try { background: #eadcdc; }

.last-try dl {
  order: 1;
  display: flex;
  justify-content: space-evenly;
  gap: 0;
  margin: 0;
  font-size: 0.75rem;
  line-height: 1.2;
  white-space: nowrap;
}

.last-try dt { color: #8a3a5a; font-size: 0.65rem; font-weight: 400; }
.last-try dd { margin: 0; font-weight: 600; }

#verdict {
  grid-column: 1 / -1;
  margin: 0;
  font-size: 0.9rem;
  text-align: center;
}

#verdict.passed { color: #9df0c4; }

@media (min-width: 861px) and (max-height: 680px) {
  .cards canvas { width: 128px; }
}

/* Where the picture is small, the last try's readings stand beside it and take no more height. */
@media (max-width: 860px), (max-height: 680px) {
  .last-try dl {
    position: absolute;
    inset: 4px 5px 24px auto;
    flex-direction: column;
    justify-content: space-between;
    font-size: 0.7rem;
    text-align: end;
  }
}

@media (max-width: 860px) {
  .cards { gap: 2px 8px; }
  .cards figure { padding: 4px; }
  .cards canvas { width: 100px; }
  #verdict { font-size: 0.8rem; line-height: 1.3; }

  /* A heading goes in a corner that the picture leaves empty. */
  .cards h2 { position: absolute; inset: 6px auto auto 8px; font-size: 0.6rem; letter-spacing: 0.02em; }
}

@media (max-width: 860px) and (pointer: coarse) {
  .cards { margin-top: 4px; }
}

/* ---- The sliders ---- */

.controls {
  grid-area: controls;
  display: grid;
  gap: 12px;
}

.dials {
  display: grid;
  gap: 2px;
  margin: 0;
  padding: 8px 14px;
  border: 0;
  border-radius: var(--radius);
  background: var(--panel);
}

.dial {
  display: grid;
  grid-template-columns: 3em auto minmax(0, 1fr) auto 4.3em;
  align-items: center;
  gap: 4px;
}

.dial input {
  width: 100%;
  accent-color: var(--rose);
}

.reading {
  color: var(--faint);
  font-variant-numeric: tabular-nums;
  text-align: end;
}

@media (max-width: 860px) {
  .controls { gap: 6px; }
  .dials { padding-block: 2px; }
}

@media (max-width: 860px) and (pointer: coarse) {
  .controls { gap: 4px; margin-top: 2px; }
  .dials { gap: 0; padding-block: 0; }
}

/* ---- A row of actions, under the sliders or in a dialog ---- */

.actions {
  display: flex;
  gap: 10px;
}

.actions button {
  flex: 1;
  height: 46px;
  padding-inline: 10px;
  font-size: 1rem;
}

.actions .primary { flex: 1.4; }

@media (max-width: 860px) {
  .actions { gap: 6px; }
  .actions button { height: 44px; }
}

/* ---- Every dialog ---- */

dialog {
  border: 1px solid rgb(255 235 245 / 0.15);
  background: var(--dialog);
  color: var(--cream);
}

dialog p { color: inherit; }
dialog h2[tabindex] { outline: none; }
.tally { color: var(--gold); }

/* ---- How to play ---- */

.how-to { font-size: 0.92rem; }
.how-to ul { margin-block: 0 12px; }
.how-to li + li { margin-top: 4px; }

/* ---- The ending ---- */

.ending {
  justify-items: center;
  padding: 32px;
  text-align: center;
}

.ending > svg {
  width: 72px;
  height: 72px;
  margin-inline: auto;
  fill: var(--heart);
  stroke: none;
}

.ending .actions { flex-wrap: wrap; width: 100%; }
.ending h2 { font-size: 2.2rem; }

/* ---- The closing card ---- */

.closing { text-align: center; }
.closing > * + * { margin-block: 10px 0; }
.closing h2 { font-size: 1.6rem; }

.courses {
  display: grid;
  grid-template-columns: repeat(3, minmax(0, 1fr));
  gap: 6px;
  padding: 0;
}

.courses li {
  display: grid;
  justify-items: center;
  gap: 2px;
  margin: 0;
  padding: 6px 2px;
  border-radius: var(--radius);
  background: var(--paper);
  color: var(--ink);
}

.courses canvas { width: 64px; }
.courses .name { font-size: 0.78rem; font-weight: 600; }

.remark {
  display: grid;
  grid-template-columns: 52px 1fr;
  align-items: center;
  gap: 12px;
  font-style: italic;
  text-align: start;
}

.remark p { margin: 0; }

/* ---- The scores, and the trophy's codes ---- */

.scores { max-height: 200px; }
.scores :is(table, thead, tr, th, td) { --row-background: var(--dialog); background: var(--dialog); }
.scores :is(th, td):last-child { padding-inline-end: 12px; }
.scores .badge { margin: 0 8px; background: var(--gold); color: var(--ink); }

.code {
  display: grid;
  grid-template-columns: auto minmax(0, 1fr);
  align-items: center;
  gap: 6px 12px;
  margin-block: 14px 0;
}

.code > * { margin: 0; }
.code > :not(button, [role=status]) { grid-column: 1 / -1; }
.code h3 label { font: inherit; color: inherit; }
.code p { font-size: 0.85rem; line-height: 1.3; }
.code button { min-width: 92px; height: 44px; align-self: start; }

/* A phone zooms in on a field whose text is under 16 pixels. */
.code textarea {
  height: 64px;
  min-height: 0;
  border-color: var(--panel-edge);
  background: var(--panel);
  color: inherit;
  font: 16px/1.3 var(--font-mono, monospace);
  resize: none;
  word-break: break-all;
}

.trophy > .primary { margin-top: 14px; }
