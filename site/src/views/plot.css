.plot {
  display: block;
  width: 100%;
  border-radius: 12px;
  color-scheme: dark;
  font-size: 14px;
  user-select: none;
  touch-action: pan-y pinch-zoom;
}

.outline { fill: #04060e; stroke: var(--outline); stroke-width: 2 }
.alternative { fill: none; stroke: var(--outline); opacity: 0.16 }
.expected { stroke: var(--outline); stroke-width: 16; opacity: 0.3 }

.trace { color: var(--waiting) }
.accepted { color: var(--accepted) }
.offset { color: var(--offset) }
.current { color: var(--current) }
.flagged { color: var(--trouble) }

.trace line { stroke: currentColor }
.track { opacity: 0.2 }
.miss .track { opacity: 0.8; stroke-dasharray: 7 6 }
.current .track { opacity: 0.6 }
.current.miss .track { opacity: 1; stroke-width: 2.5 }
.chord { stroke-width: 2.5 }
.current .chord { stroke-width: 5 }
.crossing { stroke-width: 6 }
.as-reported { stroke-width: 11; stroke-dasharray: 1.5 4; opacity: 0.55 }
.margin { stroke-width: 12; opacity: 0.35 }
.end { fill: currentColor }

.star { fill: white; stroke: #fff4cc40; stroke-width: 11 }

/* A replay starts from what the observers had, and the outline comes back once the lines are in. */
ellipse, .expected, .crossing, .as-reported { transition: opacity 0.7s }
.replaying ellipse, .replaying .expected, .replaying .crossing, .replaying .as-reported { opacity: 0 }

.pick { fill: transparent; cursor: pointer }
.pick:hover { fill: #ffffff0d }
.handle { fill: transparent; cursor: ew-resize }

text { fill: currentColor; stroke: #101a36; stroke-width: 3; paint-order: stroke }
.current text { font-weight: 700 }
.scale { color: var(--dim); text-anchor: end }
.bar { stroke: currentColor; stroke-width: 2 }

/* On a phone the picture is small, so only the names that matter are shown, and larger. */
@media (max-width: 560px) {
  .plot { font-size: 25px }
  .trace:not(.current, .flagged) text { display: none }
}
