.stars, .town, .tail-lights, .ripples { fill: none; stroke-linecap: round }
.stars { stroke: #c9d4ff; stroke-width: 22; opacity: 0.7 }
.moon { fill: #f4eccf }
.hills { fill: #131a38 }
.town { stroke: #ffd489; stroke-width: 26; opacity: 0.75 }
.sea { fill: #12325a }
.ripples { stroke: #f4eccf; stroke-width: 16; opacity: 0.3 }

.quay { fill: #283146 }
.curb { stroke: #56627e; stroke-width: 24 }
.fender { fill: #090d17 }
.lane { fill: #8994ad }
text { fill: #aab4cb; font-size: 165px; text-anchor: middle }
.row-number { fill: #e9c3bd; font-size: 135px }

.steel, .braces, .stays { fill: none; stroke: #3d5590 }
.steel { stroke-width: 130 }
.braces { stroke: #2b3d6e; stroke-width: 55 }
.stays { stroke-width: 22 }
.boom { fill: #4d69ad }
.house { fill: #8fa1cc }

.hull { fill: #39476a }
.antifouling { fill: #73302f }
.hold { fill: #0d1322 }

.paint-0 { --paint: #b5563f }
.paint-1 { --paint: #3e6fa6 }
.paint-2 { --paint: #3f8573 }
.paint-3 { --paint: #bd8c46 }
.paint-4 { --paint: #8b93a3 }
.paint-5 { --paint: #84466a }
.container path { stroke: #0004; stroke-width: 14 }
.container { fill: var(--paint) }
.stowed { fill: color-mix(in srgb, var(--paint) 68%, #0d1322) }
.carried rect { stroke: white; stroke-width: 16 }

.tires { fill: #06080f }
.chassis { fill: #d5dae6 }
.tail-lights { stroke: #ff4d3d; stroke-width: 40 }

.ropes { stroke: #c2cbe0; stroke-width: 12 }
.trolley { fill: #dfe5f3 }
.cab { fill: #ffe3a3; stroke: #dfe5f3; stroke-width: 30 }
.spreader { fill: #ffd23f }
