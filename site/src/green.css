.textures { position: absolute; width: 0; height: 0 }
.wave { fill: none; stroke: #fff; stroke-width: 1.6; stroke-linecap: round; opacity: 0.45 }
.grain { stroke: #b98f45; stroke-width: 2; stroke-linecap: round; opacity: 0.55 }

.rail-shadow, .rail-edge, .rail, .rail-shade { fill: none; stroke-linejoin: round }
.rail-shadow { stroke: var(--shadow); stroke-width: 28; translate: 5px 8px }
.rail-edge { stroke: #8a5a36; stroke-width: 28 }
.rail { stroke: #fbf1da; stroke-width: 21 }
.rail-shade { stroke: #06301f; stroke-width: 12; opacity: 0.26; translate: 2px 3px }
.felt { fill: #2b9160 }

.ground path, .belt path, .plank path { fill: none; stroke-linecap: round; stroke-linejoin: round }
.sand .shore { stroke: #d3b06a }
.sand .body { stroke: #f2dca2 }
.sand .texture { stroke: url(#grains) }
.water .shore { stroke: #a9e2ea }
.water .body { stroke: #3aa3d4 }
.water .texture { stroke: url(#waves) }

.tee { fill: #1d744b; stroke: #ffffff80; stroke-width: 1.5; stroke-dasharray: 3 3.7 }
.fringe { fill: #ffffff14 }
.rim { fill: #4b3a2a; stroke: #f4fbf2; stroke-width: 2 }
.depth { fill: #12160f }

.frame { stroke: #c9d2cf }
.rubber { stroke: #2c3a3d }
.chevron { stroke: var(--gold); stroke-width: 4; animation: run 900ms linear infinite }

.cast { stroke: var(--shadow); translate: 3px 4px }
.wood { stroke: #8a5a36 }
.paint { stroke: #f3b862 }

.shadow { fill: var(--shadow) }
.red { fill: var(--red) }
.white { fill: #fff7e6 }
.tiles { fill: none; stroke: #a5372c; stroke-width: 12; stroke-dasharray: 1.5 6.35 }
.sails { fill: #fff7e6dd; stroke: #6b4428; stroke-width: 2; stroke-linejoin: round; animation: turn 9s linear infinite }
.hub { fill: #6b4428 }

.pole { stroke: #fff; stroke-width: 3; stroke-linecap: round }
.pole-shadow { stroke: var(--shadow); stroke-width: 3; stroke-linecap: round }
.cloth { fill: var(--red); animation: flutter 1.7s ease-in-out infinite alternate }
.cloth text { fill: #fff; font: 700 13px var(--font-sans); text-anchor: middle }

/* A new hole is laid in order: the rails, the turf, and then what stands on it. */
.new .rail, .new .rail-edge { stroke-dasharray: 1; animation: lay 1s 200ms ease-in-out backwards }
.new .turf, .new .rail-shadow { animation: appear 500ms 900ms backwards }
.new .ground { animation: appear 500ms 1300ms backwards }
.new .fittings { animation: land 450ms 1600ms ease-out backwards }

@keyframes lay { from { stroke-dashoffset: 1 } }
@keyframes appear { from { opacity: 0 } }
@keyframes land { from { opacity: 0; translate: 0 -30px } }
@keyframes run { to { opacity: 0.25 } }
@keyframes turn { to { rotate: 360deg } }
@keyframes flutter { to { transform: skewY(6deg) scaleX(0.94) } }
