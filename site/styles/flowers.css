/* The colors of the flowers' parts, which are drawn in src/art/parts.stet. */
.color-shell    { --edge: #96685a; --throat: #edbfa8; --body: #fdf1e2; --tip: #fffdf8; --mark: #d4507c; --spark: #ffd76a }
.color-saffron  { --edge: #a85f0c; --throat: #ee9416; --body: #fbc433; --tip: #ffe588; --mark: #a8301c; --spark: #fff6d8 }
.color-coral    { --edge: #9c2430; --throat: #dc3c40; --body: #fa705c; --tip: #ffa98a; --mark: #fff0d6; --spark: #f7b32b }
.color-lagoon   { --edge: #0e6172; --throat: #1596a8; --body: #49cbd0; --tip: #b4f2e6; --mark: #173f86; --spark: #ffe27a }
.color-orchid   { --edge: #6c2478; --throat: #a43caa; --body: #d878d4; --tip: #f6bdee; --mark: #4c1766; --spark: #ffe9a8 }
.color-midnight { --edge: #11123c; --throat: #1e2068; --body: #373a9e; --tip: #6468d4; --mark: #f6d46a; --spark: #7fe6e0 }

.color-shell { --tint: url(#tint-shell); --shade: url(#shade-shell) }
.color-saffron { --tint: url(#tint-saffron); --shade: url(#shade-saffron) }
.color-coral { --tint: url(#tint-coral); --shade: url(#shade-coral) }
.color-lagoon { --tint: url(#tint-lagoon); --shade: url(#shade-lagoon) }
.color-orchid { --tint: url(#tint-orchid); --shade: url(#shade-orchid) }
.color-midnight { --tint: url(#tint-midnight); --shade: url(#shade-midnight) }
.on-top { fill: var(--tint) }
.underneath { fill: var(--shade) }

.clip-round { clip-path: url(#clip-round) }
.clip-lance { clip-path: url(#clip-lance) }
.clip-heart { clip-path: url(#clip-heart) }
.clip-spoon { clip-path: url(#clip-spoon) }
.clip-fringe { clip-path: url(#clip-fringe) }
.clip-flame { clip-path: url(#clip-flame) }

.parts { position: absolute; width: 0; height: 0 }
.bloom, .portrait, .detail { display: block; width: 100%; overflow: visible }

.stop-edge { stop-color: var(--edge) }
.stop-throat { stop-color: var(--throat) }
.stop-body { stop-color: var(--body) }
.stop-tip { stop-color: var(--tip) }

.petal-edge, .crease, .vein, .freckles, .band, .grains, .dimples, .filament, .whorl, .ray, .rib, .stalk,
.stem, .berries, .bladders {
  fill: none;
  stroke-linecap: round;
  stroke-linejoin: round;
}

.petal-edge { stroke: var(--edge); stroke-width: 1.8 }
.crease { stroke: var(--edge); stroke-width: 1.6; opacity: 0.3 }
.mark { fill: var(--mark) }
.spark { fill: var(--spark) }
.pupil { fill: #2a1c40 }
.vein { stroke: var(--mark); stroke-width: 2.6 }
.band { stroke: var(--mark); stroke-width: 6.5 }
.freckles { stroke: var(--mark); stroke-width: 7.5 }
.freckles.fine { stroke-width: 4.5 }

.gold { fill: #ffcf45; stroke: #96590e; stroke-width: 1.6 }
.grains { stroke: #b8730f; stroke-width: 4 }
.starfish { fill: #ff8a3c; stroke: #8e3510; stroke-width: 1.8; stroke-linejoin: round }
.dimples { stroke: #fff1d0; stroke-width: 3.4 }
.pearl { fill: #fffaf0; stroke: #8d7568; stroke-width: 1.5 }
.filament { stroke: #43301f; stroke-width: 2 }
.whorl { stroke: #b3562f; stroke-width: 3.4 }
.glow { fill: #fff6b8; opacity: 0.42 }
.ray { stroke: #e9a21b; stroke-width: 3 }
.wick { fill: #fff }

.foliage { fill: #5aa457; stroke: #28603a; stroke-width: 1.8; stroke-linejoin: round }
.foliage.dark { fill: #2f7d55 }
.foliage.olive { fill: #8fa23a; stroke: #4f5f1c }
.rib { stroke: #dcf0b4; stroke-width: 1.8; opacity: 0.8 }
.stalk { stroke: #2f7343; stroke-width: 3.6 }
.stem { stroke: #2f7343; stroke-width: 7 }
.berries { stroke: #dc3c40; stroke-width: 11 }
.bladders { stroke: #e8e08a; stroke-width: 7 }
