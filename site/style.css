@import "stet/look";

@palette { color: #6f8cff }

:root {
  --font-size: 14px;
  --font-heading: "Iowan Old Style", Palatino, "Palatino Linotype", Georgia, serif;
  --radius: 10px;
}

html, body { height: 100%; overflow: hidden; background: #04050d; }

canvas { position: fixed; inset: 0; width: 100%; height: 100%; touch-action: none; cursor: crosshair; }

/* Everything else floats over the galaxy, and only its controls take the pointer. */
main > :is(header, footer, section) { position: fixed; pointer-events: none; user-select: none; text-shadow: 0 0 6px #04050d; }
main :is(button, input, label) { pointer-events: auto; text-shadow: none; }

.title { top: 20px; left: 24px; display: grid; gap: 10px; justify-items: start; }
h1 { font-size: 1.6rem; font-weight: 400; letter-spacing: 0.01em; }

.title [role=tablist] { gap: 16px; margin: 0; }
.title [role=tabpanel] { width: 216px; display: grid; gap: 10px; padding: 0; }
.caption { color: var(--muted-foreground); }
.legend { display: grid; gap: 2px; margin: 0; padding: 0; list-style: none; }
.legend li { margin: 0; }

.readout { top: 24px; right: 24px; width: 216px; display: grid; gap: 8px; font-variant-numeric: tabular-nums; }
h2 { font-family: var(--font-heading); font-size: 1.1rem; font-weight: 400; }
.readout dl { display: grid; gap: 2px; margin: 0; }
.readout dl > div { display: flex; align-items: baseline; justify-content: space-between; gap: 8px; }
.readout dt { color: var(--muted-foreground); font-weight: 400; }
.readout dd { margin: 0; }
.total { margin-top: 3px; padding-top: 4px; border-top: 1px solid #ffffff26; }

.bar { display: flex; gap: 2px; height: 5px; }
.bar > span { border-radius: 3px; background: var(--swatch); }
.key::before { content: ""; display: inline-block; width: 8px; height: 8px; margin-right: 7px; border-radius: 50%; background: var(--swatch); }
.gas { --swatch: #58aef0; }
.stars { --swatch: #ffd9a0; }
.nebula { --swatch: #ff6b9d; }
.young { --swatch: #7fa6f0; }
.ready { --swatch: #58c4f5; }
.thin { --swatch: #2c3f96; }
.hot { --swatch: #f0703a; }
.oxygen { --swatch: #1fc4bb; }
.carbon { --swatch: #d645cf; }
.iron { --swatch: #f0b238; }
.worlds { --swatch: #e4ffd0; }
.rich { --swatch: #23955f; }
.poor { --swatch: #4a3690; }
.remnants { --swatch: #8a7fa3; }

.toolbar { inset: auto 24px 20px; display: flex; flex-wrap: wrap; justify-content: space-between; gap: 8px; }
.hint { width: 100%; color: var(--muted-foreground); }
.playback { display: flex; gap: 2px; }

.trouble { position: fixed; inset: 45% 0 auto; text-align: center; font-size: 1.2rem; }
