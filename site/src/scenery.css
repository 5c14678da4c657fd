.scenery { pointer-events: none }
.verge, .gravel, .petals, .pollen, .tuft { fill: none; stroke-linecap: round }
.verge { stroke: #cdb988; stroke-width: 50 }
.gravel { stroke: #ebdcb2; stroke-width: 43 }

.shade-0 { --leaf: var(--leaf-0); --petal: #fff }
.shade-1 { --leaf: var(--leaf-1); --petal: var(--bloom) }
.shade-2 { --leaf: var(--leaf-2); --petal: var(--bloom) }

.shadow { fill: var(--shadow); opacity: 0.8 }
.leaves { fill: var(--leaf) }
.sunlit { fill: var(--sunlight) }
.stone { fill: #b9bab0; stroke: #b9bab0; stroke-width: 2; stroke-linejoin: round }
.petals { stroke: var(--petal); stroke-width: 7 }
.pollen { stroke: #f2b92e; stroke-width: 2.6 }
.tuft { stroke: #1d4a2433; stroke-width: 1.6 }
