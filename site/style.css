@import "stet/look";

@palette { color: #e9b43a; gray: cool }

:root {
  --font-heading: Georgia, "Palatino Linotype", "Times New Roman", serif;
  --radius: 10px;
  --night: #0c1a1f;
  --panel: #14272e;
  --edge: #27424b;
}

:root, body { background: var(--night) }

/* The page's frame */
.page { max-width: 1800px; margin: 0 auto; padding: 14px 20px 32px; background: none }
.page main, .desk, .results { display: grid; align-content: start; gap: 12px; padding: 0 }
.page main { grid-template-columns: minmax(0, 1fr) clamp(330px, 25%, 440px) }
.desk { grid-template-columns: 1fr 1fr }

.masthead {
  display: flex;
  flex-wrap: wrap;
  align-items: center;
  gap: 8px 16px;
  margin-bottom: 14px;
}
.masthead hgroup { display: flex; flex: 1; flex-wrap: wrap; align-items: baseline; gap: 0 16px }
.masthead h1 { margin: 0; color: #f3d48b; font-size: 1.7rem; font-style: italic; font-weight: 500 }
.masthead p { margin: 0 }

.panel {
  min-width: 0;
  overflow: hidden;
  border: 1px solid var(--edge);
  border-radius: 14px;
  background: var(--panel);
}
.panel > header {
  display: flex;
  align-items: center;
  gap: 6px;
  min-height: 48px;
  padding: 6px 10px 6px 14px;
}
.panel h2 { flex: 1; margin: 0; font-size: 1.1rem; font-weight: 500 }
.panel canvas { display: block; width: 100% }

/* The canvases are clear, and this is the lit room and the table behind them. */
.seat canvas, .turntable canvas {
  background:
    linear-gradient(transparent var(--table-edge), #4a3a30 var(--table-edge), #2b211c),
    radial-gradient(ellipse at 50% 50%, #8fb0ab, #4a6d70 60%, #2f4c53);
}

.actions { display: flex; gap: 6px }

/* The tools */
.toolbar {
  display: flex;
  flex-wrap: wrap;
  grid-column: 1 / -1;
  align-items: center;
  gap: 10px 24px;
  padding: 8px 12px;
}
label.inline { display: flex; align-items: center; gap: 8px; white-space: nowrap }
label.inline input[type="range"] { width: 120px }
.swatches { display: flex; flex-wrap: wrap; gap: 7px }
.swatch {
  width: 28px;
  height: 28px;
  min-height: 0;
  padding: 0;
  border: 1px solid #ffffff55;
  border-radius: 50%;
}
.swatch[aria-pressed="true"] { box-shadow: 0 0 0 2px var(--panel), 0 0 0 4px #f3d48b }

/* The two views to draw on */
.seat { container-type: inline-size }
.seat select { width: auto }
.seat > header button { padding-inline: 8px }

/* Both headings take a row of their own at the same width, so that the two views stay level. */
@container (width < 30rem) {
  .seat > header { flex-wrap: wrap; padding-block: 8px }
  .seat > header h2 { flex-basis: 100% }
  .seat select { margin-inline-end: auto }
}
.easel { position: relative; overflow: clip }
.easel canvas { aspect-ratio: 5 / 4; cursor: crosshair; touch-action: none }
.brush-ring {
  position: absolute;
  aspect-ratio: 1;
  border: 1px solid #fff;
  border-radius: 50%;
  box-shadow: 0 0 0 1px #0008;
  pointer-events: none;
  translate: -50% -50%;
}
.nib, .nib-help { position: absolute; opacity: 0; pointer-events: none }
.nib:focus, .nib:focus + .nib-help { opacity: 1 }
.nib {
  width: 14px;
  height: 14px;
  border: 2px solid #fff;
  border-radius: 50%;
  box-shadow: 0 0 0 2px #000;
  translate: -50% -50%;
}
.nib[aria-pressed="true"] { background: #000 }
.nib-help { inset: auto 0 0; max-width: none; margin: 0; padding: 4px 14px; background: #000b }

/* Notices about shared paper */
.legend {
  display: flex;
  grid-column: 1 / -1;
  align-items: center;
  gap: 12px;
  max-width: none;
  margin: 0;
  padding: 10px 14px;
}
.legend strong { font-weight: 600 }
.key { flex: none; width: 26px; height: 20px; border-radius: 4px }
.key.shared {
  background: repeating-linear-gradient(135deg, #ff9d2e 0 2px, #3d1a00 2px 3px, #fff 3px 7px);
}
.key.overlap {
  background: repeating-linear-gradient(135deg, #ff1fb4 0 4px, #3d1a00 4px 5px, #fff 5px 7px);
}
.covered { display: flex; align-items: center; gap: 10px }
.covered:has(p) { padding: 8px 10px 8px 14px; background: #4a1738 }
.covered p { flex: 1; margin: 0 }

/* The turntable */
.turntable canvas { aspect-ratio: 8 / 5; cursor: grab; touch-action: pan-y }
.turntable .segmented button { padding-inline: 8px }
.sliders {
  display: grid;
  grid-template-columns: auto 1fr 4.4em;
  align-items: center;
  gap: 6px 10px;
  padding: 10px 14px;
}
.sliders input { width: 100%; min-width: 0 }
.sliders output {
  color: var(--muted-foreground);
  font-variant-numeric: tabular-nums;
  text-align: end;
  white-space: nowrap;
}

/* The fan's settings */
.hint { margin: 0; padding: 0 14px 12px; color: var(--muted-foreground); font-size: 0.9em }
.setup-body {
  display: grid;
  grid-template-columns: 1fr 140px;
  align-items: center;
  padding: 0 14px 8px 0;
}
.setup .sliders { grid-template-columns: auto 1fr 2.6em; padding-block: 0 }
.sketches { display: grid; gap: 4px }
.plan .table { color: #7a6252 }
.plan .stand { color: #2aa66b; stroke-width: 4 }
.plan-left { color: #fbdcd0 }
.plan-right { color: #3fbfe0 }
.plan line { stroke: currentColor; stroke-linecap: round; stroke-width: 2.5 }
.plan .sight { stroke-dasharray: 1 5; stroke-width: 1.5 }
.plan circle { fill: currentColor }
.plan text { fill: var(--night); font-size: 11px; font-weight: 700; text-anchor: middle }

/* The guests */
.guests .multi-select { width: auto; margin: 0 14px 10px }
.guests input { min-width: 7em }
.guests .chip { max-width: 100%; overflow-wrap: anywhere }
.guests .hint { overflow-wrap: anywhere }
.guests .chip:has(.peek[aria-pressed="true"]) { background: #f3d48b; color: var(--night) }
.peek { display: grid; place-items: center; width: 24px; height: 24px; color: inherit }

/* The flat sheet, and printing */
.flat canvas { aspect-ratio: 1; background: #fff }

@media screen {
  .paper-only { display: none }
  dialog.printing {
    width: min(1040px, 94vw);
    max-width: none;
    min-height: min(600px, 90dvh);
    background: var(--panel);
  }
  .printing > header { display: flex; flex-wrap: wrap; align-items: center; gap: 8px }
  .printing hgroup { flex: 1 1 260px }
  .printed-pages {
    display: grid;
    grid-template-columns: repeat(auto-fit, minmax(250px, 1fr));
    gap: 18px;
    margin-top: 16px;
  }
  .printed-pages figure { width: 100%; max-width: 460px; margin: 0 auto }
  .leaf {
    box-sizing: content-box;
    aspect-ratio: 190 / 256;
    padding: 4%;
    border-radius: 4px;
    background: #fff;
  }
  .printed-pages img { display: block; width: 100% }
  .printed-pages figcaption {
    display: flex;
    flex-wrap: wrap;
    align-items: center;
    justify-content: space-between;
    min-height: 40px;
    overflow-wrap: anywhere;
  }
  .printed-pages figcaption p { flex-basis: 100%; margin: 0 }
}

@page { size: portrait; margin: 10mm }

@media print {
  :root, body { background: #fff }
  .page { padding: 0 }
  .masthead, .page main, .printing > header, .printed-pages figcaption { display: none }
  dialog.printing { width: auto; max-width: none; margin: 0; padding: 0; border: 0 }
  .printed-pages, .printed-pages figure { margin: 0 }
  .printed-pages figure + figure { break-before: page }
  .printed-pages img, .paper-only { display: block; width: 190mm; max-width: 100%; margin: 0 auto }
}

@media screen and (max-width: 1150px) {
  .page main { grid-template-columns: minmax(0, 1fr) }
  .results { grid-template-columns: 8fr 6fr; align-items: start }
}

@media screen and (max-width: 760px) {
  .page { padding: 10px 10px 24px }
  .masthead hgroup { flex-basis: 100% }
  .actions { flex: 1 }
  .actions .primary { margin-inline-start: auto }
  .desk, .results { grid-template-columns: minmax(0, 1fr) }
  .toolbar { gap: 12px 18px }
  .toolbar .segmented, .swatches { flex: 1 0 100%; justify-content: space-between }
  .swatches { gap: 2px }
  .toolbar .segmented button { padding-inline: 8px }
  .panel h2 { font-size: 1rem }
  .setup-body { grid-template-columns: 1fr }
  .setup .sliders { padding-inline-end: 0 }
  .sketches { grid-template-columns: 130px 130px; justify-content: space-evenly; padding-top: 8px }
}
