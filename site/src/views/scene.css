.scene { display: block; width: 100%; border-radius: var(--radius) }

.trail path { fill: none; stroke-linecap: round; stroke-linejoin: round }
.trail[data-tone$="swing"], .trail[data-tone^="incomplete"] { --tone: #c6d2ea }
.halo { stroke: #060a16; stroke-width: 90; opacity: 0.55 }
.heard { stroke: var(--tone); stroke-width: 24 }
.dots { stroke: var(--tone); stroke-width: 56 }
.guessed { stroke: white; stroke-width: 20; stroke-dasharray: 10 80 }

.start, .finish { stroke: white; stroke-width: 28 }
.start { fill: #060a16 }
.finish { fill: white }

.pause circle { fill: color-mix(in srgb, var(--tone) 22%, transparent); stroke: var(--tone); stroke-width: 24 }

text {
  fill: var(--tone, white);
  font-size: 200px;
  font-weight: 650;
  text-anchor: middle;
}

/* These keep a label that's near an edge inside the picture. */
.from-left { text-anchor: start; translate: -300px }
.from-right { text-anchor: end; translate: 300px }

@media (width < 500px) { text { font-size: 260px } }

/* At this size it usually fits under the strip, on the first sheet. */
@media print { .scene { max-width: 150mm; margin-inline: auto } }
