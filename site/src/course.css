.course { grid-area: course; container: course / size; overflow: hidden auto; background: #a5c96f }
.plot { display: flex; justify-content: center }
.links { width: min(100cqh * 480 / 760, 100cqw); overflow: visible; touch-action: none; user-select: none; cursor: crosshair }
