/* The names and the tracks share these classes, which keeps them level with each other. */
.ruler { height: 20px }
.legs { height: 22px; margin-bottom: 3px }
.activities { height: 16px; margin-bottom: 5px }
.signal { height: clamp(50px, 100dvh / 8 - 48px, 84px); margin-bottom: 4px }
.lock { height: 10px }

.names b {
  display: flex;
  flex-direction: column;
  justify-content: center;
  padding-right: 8px;
  font-size: 0.8rem;
  font-weight: 500;
  line-height: 1;
  text-align: right;
}

.names .signal { justify-content: space-between; padding-block: 2px }
.names small { color: var(--muted-foreground); font-size: 0.7rem; font-weight: 400 }

svg { display: block; width: 100%; max-width: none }
div.ruler, div.legs, div.activities, div.signal { position: relative; overflow: hidden; isolation: isolate }
div.ruler { mask-image: linear-gradient(to left, transparent, black 28px) }
div.signal, svg.lock { background: var(--well) }
.activities svg, .signal svg { position: absolute; height: 100% }

path[data-tone] { fill: var(--tone) }
.shading { opacity: 0.17 }
.lock path { fill: var(--muted-foreground) }
.trace, .zero { fill: none; vector-effect: non-scaling-stroke }
.trace { stroke: var(--foreground); stroke-width: 1; stroke-linejoin: round }
.zero { stroke: var(--accent) }

.ruler span {
  position: absolute;
  bottom: 2px;
  padding-left: 4px;
  border-left: 1px solid var(--muted-foreground);
  color: var(--muted-foreground);
  font-size: 0.75rem;
  line-height: 1.2;
}

.leg, .reason {
  position: absolute;
  height: 100%;
  overflow: hidden;
  border-radius: 3px;
  background: var(--tone);
  color: #08101d;
  font-size: 0.75rem;
  font-weight: 600;
  line-height: 22px;
  text-align: center;
  white-space: nowrap;
}

.leg[data-tone$="swing"] {
  background: color-mix(in srgb, var(--tone) 28%, transparent);
  color: var(--muted-foreground);
  font-weight: 400;
}

.leg[data-tone^="incomplete"] {
  background-image: repeating-linear-gradient(135deg, #0003 0 3px, transparent 3px 7px);
}

.reason { background: none; line-height: 16px }

.leg.chosen { z-index: 1; outline: 2px solid var(--foreground); outline-offset: -2px }

/* A label is left out if it would be cut off. */
.leg:has(span), .reason { container-type: inline-size }
@container (width < 6em) { .reason span { display: none } }
@container (width < 42px) { .leg span { display: none } }
@container (width < 104px) {
  .leg:not([data-tone$="load"], [data-tone="reshuffle"]) span { display: none }
}
@container (width < 60px) { .leg[data-tone="reshuffle"] span { display: none } }

@media (width < 700px) {
  .ruler span:nth-child(even) { display: none }
}

@media print {
  div.ruler { overflow: visible; mask-image: none }
  .activities { height: 22px }
  .signal { height: 58px }
  .trace { stroke-width: 1.4 }
  .zero { stroke: var(--border) }
  .leg, .reason { display: flex; align-items: center; justify-content: center }
  .leg span, .reason span { padding: 0 2px; border-radius: 2px; background: white; line-height: 14px }
}
