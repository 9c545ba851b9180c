.lane { display: contents }
.alarm { --mark: var(--short) }

.gauge, .point {
  min-height: 0;
  padding: 0;
  border: 0;
  border-radius: 0;
  box-shadow: none;
}

.gauge, .trace-box { height: clamp(108px, (100vh - 456px) / 3, 210px); border-top: 1px solid var(--rule) }

.gauge { justify-content: start; padding-left: 14px; text-align: left }
.readings { display: grid; gap: 3px }
.readings .eyebrow { color: var(--hue); letter-spacing: 0.04em }
.readings strong { color: var(--mark, var(--ink)); font-size: 21px; letter-spacing: -0.05em }
.readings small { min-height: 1lh; color: var(--quiet); font-size: 12px; font-weight: 400 }
.readings .caution { color: var(--mark, var(--quiet)) }

/* A line such as "12000 of 20000 Wh" breaks before "of", so that it stays clear of the vessel. */
.readings .capacity { max-width: 100px; padding-block: 2px; line-height: 14px; white-space: normal }
.capacity span { white-space: nowrap }

.vessel {
  position: absolute;
  right: 4px;
  display: flex;
  align-items: end;
  width: 34px;
  padding: 2px;
  border: 2px solid color-mix(in srgb, var(--mark, var(--hue)) 60%, var(--panel));
  border-radius: 9px;
  background: var(--night);
}

/* This is a tank's filler cap, or the battery's terminal. */
.vessel::before {
  content: "";
  position: absolute;
  inset: -6px 9px auto;
  border-top: 4px solid;
  border-color: inherit;
  border-radius: 2px 2px 0 0;
}

.contents {
  flex: 1;
  border-radius: 2px 2px 5px 5px;
  background: linear-gradient(var(--hue), color-mix(in srgb, var(--hue) 45%, var(--night)));
  box-shadow: 0 0 12px color-mix(in srgb, var(--hue) 45%, transparent);
}

[data-resource="battery"] .vessel { border-radius: 5px }
[data-resource="battery"] .contents {
  border-radius: 1px;
  background: repeating-linear-gradient(0deg, var(--hue) 0 7px, var(--night) 7px 9px);
}

.trace {
  position: relative;
  height: 100%;
  margin: 0 var(--inset);
  background: linear-gradient(90deg, var(--rule) 1px, transparent 0) 0 / calc(100% / max(var(--stops), 1));
}

svg { position: absolute; width: 100%; height: 100%; overflow: visible; fill: none }
path, polyline, line { vector-effect: non-scaling-stroke }
.limits { stroke: var(--rule) }
.area { fill: var(--hue); opacity: 0.11 }
.course { stroke: var(--hue); stroke-width: 2.5; stroke-linejoin: round }
.cursor { stroke: var(--ink); stroke-dasharray: 1 4; opacity: 0.5 }
.what-if { stroke: var(--mark, var(--quiet)); stroke-width: 2; stroke-dasharray: 4 4 }

.reserve {
  position: absolute;
  width: 100%;
  background: repeating-linear-gradient(135deg, #ffbf4738 0 2px, transparent 2px 7px);
}

.reserve span { position: absolute; bottom: 100%; left: 8px; color: #d9b268; font-size: 11px }
[data-resource="waste"] .reserve span { top: 100%; bottom: auto }

.point { position: absolute; top: 0; height: 100%; background: none; outline-offset: -2px }
.point.hollow { background: #ff74740b }
.point:hover { background: #ffffff0d }
.point.now { background: #ffffff14 }

/* These steps take no time, so they have a dot and no column. */
.point:is([data-phase="departure"], [data-phase="skip"]) {
  top: var(--level);
  z-index: 2;
  min-width: 18px;
  height: 18px;
  margin: -9px;
  border-radius: 50%;
  --across: 50%;
  --down: 50%;
}

.dot, .flag { position: absolute; top: var(--down, var(--level)); left: var(--across, 100%) }

/* The dot's box is larger than its ink, so that a near miss still selects it. */
.dot { z-index: 1; display: grid; place-content: center; width: 20px; height: 20px; margin: -10px }
.dot::after {
  content: "";
  width: 7px;
  height: 7px;
  border-radius: 50%;
  background: var(--mark, var(--hue));
}

.hollow .dot::after { background: var(--panel); box-shadow: 0 0 0 1.5px var(--mark, var(--quiet)) }
:is(.now, .point:hover) .dot::after { scale: 1.4 }
[aria-pressed="true"] .dot::after { outline: 1.5px solid var(--ink); outline-offset: 2.5px }

.flag {
  z-index: 3;
  display: none;
  padding: 2px 6px;
  border-radius: 5px;
  background: var(--mark, var(--hue));
  color: var(--night);
  font-size: 12px;
  font-weight: 700;
  pointer-events: none;
  translate: var(--flag-x, calc(10px - 100%)) var(--flag-y, calc(-100% - 13px));
}

.flag.below { --flag-y: 13px }
.flag.rightward { --flag-x: -10px }
.point:hover .flag { display: block }

@media (prefers-reduced-motion: no-preference) {
  .contents { transition: height 0.25s }
}

@media (width < 640px) {
  .gauge { padding-left: 8px; white-space: normal }
  .readings { width: 70px; line-height: 1.15 }
  .readings strong { font-size: 15px }
  .readings :is(small, .capacity) { padding: 0; font-size: 11px; line-height: inherit }
  .vessel { right: 2px; width: 11px; padding: 1px; border-width: 1px }
  .vessel::before { display: none }
}
