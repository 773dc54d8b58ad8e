.definitions { position: absolute; width: 0; height: 0 }

/* Each glaze has a body color and a second one over the rim, and most change in reduction. */
.shino { --body: #e9e0cd; --dip: #f6f1e4 }
.shino.reduced { --body: #d97f42; --dip: #f3e3c8 }
.tenmoku { --body: #5d3c1e; --dip: #8a6430 }
.tenmoku.reduced { --body: #2e1c15; --dip: #9a4a1e }
.celadon { --body: #cdbb7c; --dip: #e0d4a2 }
.celadon.reduced { --body: #7fb5a0; --dip: #b4dac9 }
.wood_ash { --body: #bf9b58; --dip: #dcc58c }
.wood_ash.reduced { --body: #77793c; --dip: #b0a861 }
.copper_red { --body: #6fa98c; --dip: #b5d2b8 }
.copper_red.reduced { --body: #9c1626; --dip: #d9b9b4 }
.rutile_blue { --body: #b8925f; --dip: #dcc7a0 }
.rutile_blue.reduced { --body: #3f66a8; --dip: #a9c1de }
.satin_white { --body: #f1ead9; --dip: #fffaf0 }
.satin_white.reduced { --body: #dfe4e3; --dip: #f7fafa }

/* The potter's own has one color, which the wrong flame muddies. */
.mine { --body: var(--own); --dip: color-mix(in srgb, var(--body), #fff 40%) }
.mine.off-color { --body: color-mix(in srgb, var(--own), #9a8f78 75%) }

/* A glaze that hasn't melted is chalky. */
.pot { --chalk: 0%; --coat: color-mix(in srgb, var(--body), #cbbba8 var(--chalk)) }
.raw { --chalk: 68% }
.underfired { --chalk: 55% }

.body, .puddle { fill: var(--coat) }
.dip { fill: color-mix(in srgb, var(--dip), #d8ccbc var(--chalk)) }
.handle { fill: none; stroke: var(--coat); stroke-width: 3.5 }
.foot { fill: #a9764f }
.shine { fill: none; stroke: #fff; stroke-opacity: 0.6; stroke-width: 1.8; stroke-linecap: round }
.crack { fill: none; stroke: #120c09; stroke-width: 1.4 }
.blotches { stroke: #6b6258; stroke-opacity: 0.8; stroke-width: 6; stroke-linecap: round }
.blisters { stroke: #1a100b; stroke-opacity: 0.55; stroke-width: 3; stroke-linecap: round }

.overfired .shape { transform: scale(1.06, 0.84) skewX(-8deg) }
.overfired .foot { display: none }
