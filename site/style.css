@import "stet/look";
@palette { color: #ffc93c; gray: cool }

:root { --font-size: 14px; --night: #0c121c; --ink: #e9edf5; --dim: #97a3b8; --rule: #243044; --panel-width: 340px; --overlay-width: 272px; }
html, body { height: 100%; overflow: hidden; background: var(--night); }
main { position: fixed; inset: 0; display: grid; grid-template: minmax(0, 1fr) / minmax(0, 1fr) var(--panel-width); color: var(--ink); font-variant-numeric: tabular-nums; }

.toasts { --toasts-inset: 12px calc(var(--panel-width) + 12px) auto auto; width: 300px; }

/* The map */
.map { position: relative; overflow: clip; min-height: 0; user-select: none; }
.map canvas { position: absolute; inset: 0; width: 100%; height: 100%; }
.map canvas:focus-visible { outline: 2px solid white; outline-offset: -2px; }
.no-gpu { position: absolute; inset: 56px 16px auto; }
.town {
  all: unset; cursor: pointer; position: absolute; white-space: nowrap; text-align: center;
  font-size: 11px; line-height: 1.2; color: #b9c3d6;
  padding: 0 3px; border-radius: 4px; background: #0c121cd9;
}
.town:focus-visible { outline: 2px solid white; }
.town.origin { text-decoration: underline #fff0a8 2px; text-underline-offset: 3px; }
.town.above b { top: auto; bottom: 100%; }
/* A town's minutes may lie over another's name or station, which must still get the pointer. */
.town b { pointer-events: none; position: absolute; top: 100%; left: 50%; translate: -50% 0; padding: 0 4px; border-radius: 6px; background: #0c121cb0; font-size: 0.9em; letter-spacing: 0; text-transform: none; color: #fff0a8; }
.grip { position: absolute; inset: 0; touch-action: none; }
.grip:not(.active) { pointer-events: none; }
.rank-junction { font-size: 13px; color: var(--ink); }
.rank-city { font-size: 13px; font-weight: 700; letter-spacing: 0.1em; text-transform: uppercase; color: white; }
.clock { position: absolute; top: 12px; left: 16px; --gap: 8px; }
.clock time { font-size: 24px; font-weight: 700; }
.sketch { position: absolute; inset: 0; width: 100%; height: 100%; pointer-events: none; fill: currentColor; }
.sketch line { stroke: currentColor; stroke-width: 4; stroke-linecap: round; }
.sketch .next { stroke-dasharray: 1 9; }
.overlay {
  position: fixed; left: 12px; bottom: 12px; display: grid; gap: 6px; width: min(var(--overlay-width), 100% - 24px); padding: 10px 12px;
  font-size: 12px; background: #0c121ce6; border: 1px solid var(--rule); border-radius: 10px;
}

/* The town's card. town_card.stet chooses its layout, by the size of the window. */
.town-card ul { display: grid; gap: 4px; margin: 0; padding: 0; }
.town-card li { display: flex; justify-content: space-between; margin: 0; line-height: 1.3; }
.town-card strong { flex: none; }
.town-card small { display: block; font-size: 11px; color: var(--dim); }
.legend { display: grid; grid-auto-flow: column; grid-auto-columns: 1fr; text-align: right; }
.legend span { border-top: 4px solid; }
.town-card.tight { gap: 3px; padding: 7px 8px; font-size: 11px; }
.town-card.tight h2 { font-size: 14px; line-height: 18px; }
.town-card.tight p { font-size: 11px; line-height: 14px; }
.town-card.tight ul { gap: 2px; }
.town-card.tight :is(li, .legend) { line-height: 13px; }
.town-card.in-corner { pointer-events: none; }
/* Galemouth is a third of the way across the map. This allows for the panel, and for half its name. */
.town-card.in-corner.tight { width: min(var(--overlay-width), 33vw - 202px); }
.town-card.in-panel { position: static; width: auto; background: var(--night); }
/* The hint that shows while no town is pointed at has no heading, and needn't stay in sight. */
.town-card.at-foot:has(h2) { position: sticky; bottom: -10px; z-index: 5; }

/* The panel. At 1280 by 720, it has room for Red's nine stops or its nine half-hourly trains. */
.panel { display: flex; flex-direction: column; gap: 7px; padding: 10px 14px; overflow-y: auto; scrollbar-width: thin; background: var(--night); border-left: 1px solid var(--rule); }
.panel > * { flex: none; }
.panel :is(p, dl) { margin: 0; }
.panel button.small { padding-inline: 6px; gap: 4px; font-size: 12px; }
h1 { font-size: 20px; line-height: 1.2; letter-spacing: -0.02em; }
h2 { margin: 0; font-size: 16px; }
.panel p, dt { font-size: 12px; line-height: 16px; color: var(--dim); }
dd { margin: 0; font-weight: 700; }
.score dl { display: flex; justify-content: space-between; }
.score dd { font-size: 22px; line-height: 26px; }
.fleet { display: flex; gap: 8px; }
.panel p b { color: var(--ink); }
.score small { font-size: 12px; font-weight: 400; }
.score .on-par, .quick { color: #7dffb0; }
.score .stranded, .too-many, .slow { color: #ff9a8a; }
.tools { display: flex; gap: 6px; }
.panel > .tools { flex-wrap: wrap; gap: 4px; }
.tools button { flex: auto; }
.dials { display: grid; grid-template-columns: repeat(auto-fill, minmax(46px, 1fr)); gap: 2px; }
.dials > div { display: grid; justify-items: center; padding: 3px 0 2px; border-radius: 8px; }
.dials .selected { background: #1d283a; }
.dials small { margin-top: 2px; width: min-content; font-size: 10.5px; line-height: 12px; text-align: center; }
.dials span { display: inline-block; min-width: 40px; white-space: nowrap; }
.line-card { display: grid; grid-template-columns: minmax(0, 1fr); gap: 4px; padding-top: 7px; border-top: 1px solid var(--rule); }
.line-card header { display: flex; align-items: center; justify-content: space-between; }
.setting { display: grid; grid-template: auto auto auto / auto minmax(0, 1fr); align-items: center; column-gap: 10px; }
.setting .dial { grid-row: 1 / -1; }
.setting .segmented { justify-self: start; }
.outlook { grid-area: 3 / 2; }
.departures { display: block; }
.departures dd { font-size: 18px; line-height: 20px; }
.line-card [role=tablist] { margin: 0; }
.line-card [role=tab] { min-height: 26px; padding-block: 0; font-size: 12px; }
.line-card [role=tabpanel] { position: relative; margin: 0; padding: 0; }
.ways { position: absolute; top: -25px; right: 0; }
.loads, .times { --border: var(--rule); }
:is(.loads, .times) :is(th, td) { height: auto; padding: 0; font-size: 12px; line-height: 16px; background: none; }
:is(.loads, .times) table { min-width: 0; }
:is(.loads, .times) tr { height: auto; --row-background: var(--night); }

/* Dials */
.dial { flex: none; width: 40px; height: 40px; border-radius: 50%; cursor: grab; touch-action: none; user-select: none; }
.dial.large { width: 160px; height: 160px; }
.dial:active { cursor: grabbing; }
.face { fill: #151d2b; stroke: currentColor; stroke-width: 5; }
.mark { stroke: #66738a; }
.mark.major { stroke: var(--ink); stroke-width: 3; }
.hand { fill: currentColor; }
.hand line { stroke: currentColor; stroke-width: 8; }
.large .face { stroke-width: 1.5; }
.added-hand { stroke: currentColor; stroke-width: 8; opacity: 0.5; }
.large .hand line, .large .added-hand { stroke-width: 3; }
.rays line { stroke: currentColor; stroke-width: 4.6; }
.rays .best { stroke: white; }
/* A faint Silver ray looks gray too. So these are also thin, and the others don't fade beside them. */
.rays .over-fleet { stroke: #5c5c5c; stroke-width: 1.8; opacity: 1; }
.rays:has(.over-fleet) line:not(.over-fleet, .best) { opacity: 0.85; }
.return-hand { stroke: var(--ink); stroke-width: 1.5; stroke-dasharray: 3 3; }

/* A wider panel, in which more fits on each line. */
@media (min-width: 1200px) {
  :root { --panel-width: 392px; }
  .panel button.small { min-height: 26px; padding-block: 0; }
  .panel > .tools { flex-wrap: nowrap; }
  .town-card.at-foot small { display: inline-block; margin-left: 4px; }
}

@media (max-width: 720px) and (orientation: portrait) {
  main { grid-template: 46% minmax(0, 1fr) / minmax(0, 1fr); }
  .toasts { --toasts-inset: 44px 8px auto auto; }
  .panel { border-left: 0; border-top: 1px solid var(--rule); }
  .town { font-size: 8px; letter-spacing: 0; }
  .clock { top: 4px; left: 10px; }
  .clock time { font-size: 18px; }
}
