.shadow { fill: var(--shadow) }
.skin { fill: #fff; stroke: #c8d3cd; stroke-width: 1 }
.sinking .body { animation: sink 350ms ease-in forwards }

.ripple { fill: none; stroke: #fff; stroke-width: 4; animation: spread 600ms ease-out forwards }
.ripple.holed { stroke: var(--gold) }

.arrow { fill: none; stroke-width: 4; stroke-linecap: round; stroke-linejoin: round }
.shaft { stroke-dasharray: 0 9 }

.band { fill: none; stroke: #fff; stroke-width: 2; opacity: 0.6 }
.grip { fill: #fff }

.favorite { --tone: #ff7d6b }
.miss { --tone: var(--gold) }
.wake { fill: none; stroke: var(--tone); stroke-width: 4; stroke-linecap: round; stroke-linejoin: round; opacity: 0.85 }
.head .body { fill: var(--tone); stroke: #fff; stroke-width: 2 }

@keyframes sink { to { scale: 0.4; opacity: 0 } }
@keyframes spread { from { scale: 0.2 } to { opacity: 0 } }
