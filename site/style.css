@import "stet/look";

@palette { color: #6f8cff }

:root {
  --font-size: 14px;
  --font-heading: "Iowan Old Style", Palatino, "Palatino Linotype", Georgia, serif;
  --radius: 10px;
}

html, body { height: 100%; overflow: hidden; background: #04050d; }

/* A pinch on the galaxy couldn't undo one that magnified the page. Boxes that scroll still do. */
html { touch-action: none; }

canvas { position: fixed; inset: 0; width: 100%; height: 100%; cursor: crosshair; outline-offset: -3px; }

/* The panels float over the galaxy, and shade it so that they can be read. */
main { --shade: #06081273; }
main.zoomed { --shade: #060812cc; }
.title, .readout, .hint, .playback { border-radius: 14px; background: var(--shade); box-shadow: 0 0 14px 8px var(--shade); user-select: none; pointer-events: none; }
:is(.title, .toolbar) button { pointer-events: auto; }

.title { position: fixed; top: 10px; left: 10px; padding: 10px 14px 14px; display: grid; gap: 6px; }
h1 { font-size: 1.6rem; font-weight: 400; letter-spacing: 0.01em; }

.title [role=tablist] { gap: 16px; margin: 0; }
.title [role=tabpanel] { width: 216px; display: grid; gap: 10px; padding: 0; }
.caption { color: var(--muted-foreground); }
.legend { display: grid; gap: 2px; margin: 0; padding: 0; list-style: none; }
.legend li { margin: 0; }
.invitation, .owner { color: #58c4f5; white-space: nowrap; }

.readout { position: fixed; top: 10px; right: 10px; padding: 14px; width: 244px; min-width: min-content; display: grid; gap: 8px; font-variant-numeric: tabular-nums; }
h2 { font-family: var(--font-heading); font-size: 1.1rem; font-weight: 400; }
.owner { margin-bottom: -4px; }
.readout dl { display: grid; gap: 2px; margin: 0; }
.readout dl > div { display: flex; align-items: baseline; justify-content: space-between; gap: 8px; white-space: nowrap; }
.readout dt { color: var(--muted-foreground); font-weight: 400; }
.readout dd { margin: 0 0 0 auto; }
.total { margin-top: 3px; padding-top: 4px; border-top: 1px solid #ffffff26; }

.probe { display: grid; gap: 4px; margin-top: 14px; }
h3 { font-family: var(--font-heading); font-size: 1rem; font-weight: 400; }
.verdict.is-ready { color: #58c4f5; }

.bar { display: flex; gap: 2px; height: 5px; }
.bar > span { border-radius: 3px; background: var(--swatch); }
.key::before { content: ""; display: inline-block; width: 8px; height: 8px; margin-right: 7px; border-radius: 50%; background: var(--swatch); }
.gas { --swatch: #58aef0; }
.stars { --swatch: #ffd9a0; }
.nebula { --swatch: #ff6b9d; }
.young { --swatch: #7fa6f0; }
.ready { --swatch: #58c4f5; }
.burning { --swatch: #b8559a; }
.thin { --swatch: #2c3f96; }
.hot { --swatch: #f0703a; }
.oxygen { --swatch: #1fc4bb; }
.carbon { --swatch: #d645cf; }
.iron { --swatch: #f0b238; }
.worlds { --swatch: #e4ffd0; }
.rich { --swatch: #23955f; }
.poor { --swatch: #4a3690; }
.fresh { --swatch: #3fa9f5; }
.used { --swatch: #ee4f9b; }
.your-stars { --swatch: #ffc857; }
.remnants { --swatch: #8a7fa3; }

.toolbar { position: fixed; inset: auto 16px 16px; display: grid; grid-template-columns: auto auto; justify-content: space-between; justify-items: start; gap: 6px; pointer-events: none; }
.toolbar :is(.segmented, [popover]) { pointer-events: auto; }
.hint { grid-column: 1 / -1; padding: 4px 8px; color: var(--muted-foreground); }
.playback { display: flex; gap: 2px; }

.zoom { position: fixed; right: 8px; bottom: 48px; }

.help { width: 44rem; pointer-events: auto; user-select: text; }
.help .stack { --gap: 14px; }
.help .shortcuts { display: block; columns: 2; column-gap: 28px; }
.help ul { margin: 0; padding-left: 1.2em; }

.trouble { position: fixed; inset: 45% 0 auto; text-align: center; font-size: 1.2rem; }

/* In a small window, the galaxy needs the room more than the words do. */
@media (max-width: 760px), (max-height: 520px) {
  .caption, .probe, .zoom { display: none; }
  h1 { font-size: 1.3rem; }
}

@media (max-height: 520px) {
  :root { --font-size: 12px; }
  .readout { width: 210px; }
  .hint { max-width: 190px; }
}

/* In an upright window, the panels go above the galaxy and below it. */
@media (max-width: 760px) and (orientation: portrait) {
  :root { --font-size: 13px; }
  .title { right: 10px; top: 4px; padding: 8px 6px; }
  .title [role=tabpanel] { width: auto; }
  .legend { display: flex; flex-wrap: wrap; gap: 0 12px; font-size: 0.85rem; }
  .readout { inset: auto 10px 92px; width: auto; padding: 6px; gap: 4px; }
  .readout header { display: flex; align-items: baseline; justify-content: space-between; }

  /* Two figures share a line if both fit on it with their names. */
  .readout :is(.ledger, .tally) { display: flex; flex-wrap: wrap; gap: 0 12px; }
  .readout dl > div { flex: 1 0 calc(50% - 6px); }
  .readout :is(dt, dd) { font-size: 0.72rem; }
  .total { margin: 0; padding: 0; border: 0; }
  .toolbar { inset: auto 8px 10px; gap: 4px; }
  .playback { gap: 0; }
  .playback [aria-label=Help] { position: fixed; top: 4px; right: 8px; }
}

/* On a touch screen, the look makes words and buttons larger, so the toolbar is taller. */
@media (pointer: coarse) {
  .zoom { bottom: 56px; }
}

@media (pointer: coarse) and (max-width: 760px) and (orientation: portrait) {
  .readout { bottom: 106px; }
}

/* The probe then needs all the height of a short one. */
@media (pointer: coarse) and (min-height: 521px) and (max-height: 600px) {
  .readout { font-size: var(--font-size); }
  .zoom { right: 248px; bottom: 14px; }
}

/* The smallest phones have no room for the larger words, nor for such wide buttons. */
@media (pointer: coarse) and (max-width: 374px) {
  .title, .readout, .toolbar, :is(.title, .segmented) button { font-size: var(--font-size); }
  .playback > button { width: 36px; min-width: 0; }
  .segmented button { padding-inline: 9px; }
}

@media (pointer: coarse) and (max-height: 374px) {
  .title, .readout, .readout dt, .toolbar, :is(.title, .segmented) button { font-size: var(--font-size); }
}
