@import "stet/look";
@palette { color: #ffc93c; gray: cool }

:root { --font-size: 14px; --night: #0c121c; --ink: #e9edf5; --dim: #97a3b8; --rule: #243044; }
html, body { height: 100%; overflow: hidden; background: var(--night); }
main { position: fixed; inset: 0; display: grid; color: var(--ink); font-variant-numeric: tabular-nums; }

/* The map */
.map { position: relative; overflow: clip; min-height: 0; user-select: none; }
.map canvas { position: absolute; inset: 0; width: 100%; height: 100%; touch-action: none; }
.no-gpu { position: absolute; inset: 45% 20% auto; }
.town {
  position: absolute; translate: -50% 0; white-space: nowrap; text-align: center;
  font-size: 11px; line-height: 1.2; color: #b9c3d6;
  text-shadow: 0 0 3px #000, 0 0 6px #000, 0 1px 2px #000;
}
.rank-junction { font-size: 13px; color: var(--ink); }
.rank-city { font-size: 13px; font-weight: 700; letter-spacing: 0.1em; text-transform: uppercase; color: white; }
