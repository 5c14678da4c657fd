.plot { position: relative; display: flex; flex-direction: row-reverse; gap: 16px; justify-content: center; overflow: clip; background: linear-gradient(var(--lawn) 70%, var(--last-lawn)) }

.summer { --lawn: var(--summer); --leaf-0: #3f7d3f; --leaf-1: #55923f; --leaf-2: #2f6c46; --bloom: #f2788a; --sunlight: #eaff9a2e }
.autumn { --lawn: var(--autumn); --leaf-0: #c8562d; --leaf-1: #dd8a2c; --leaf-2: #8e8a33; --bloom: #b4452c; --sunlight: #ffe27a40 }
.winter { --lawn: var(--winter); --leaf-0: #3d6a5e; --leaf-1: #5c8479; --leaf-2: #7d99a0; --bloom: #fff; --sunlight: #ffffffb8 }
.spring { --lawn: var(--spring); --leaf-0: #e995b0; --leaf-1: #6aac50; --leaf-2: #f0b9c9; --bloom: #a98be0; --sunlight: #ffffff47 }

/* Each lawn fades in from the one below it. */
.after-summer { --last-lawn: var(--summer) }
.after-autumn { --last-lawn: var(--autumn) }
.after-winter { --last-lawn: var(--winter) }
.after-spring { --last-lawn: var(--spring) }

.links { position: relative; flex: none; width: min(100cqh * 480 / 760, 100cqw - 350px) }
.links > svg { display: block; width: 100%; overflow: visible; user-select: none }

/* A finger putts on the green and its rails, and scrolls on the lawn. */
.open > svg { touch-action: pan-x pan-y; cursor: crosshair }
.open > svg > :global(g) { pointer-events: none }
.putting-area { fill: none; stroke: transparent; stroke-width: 32; stroke-linejoin: round; pointer-events: all }

.trail path { fill: none; stroke: #fff; stroke-width: 2; stroke-dasharray: 5 6; stroke-linejoin: round; opacity: 0.45 }
.trail circle { fill: #ffffffd0 }
.trail text { fill: var(--club); font: 700 9px var(--font-sans); text-anchor: middle }

.medal {
  position: absolute;
  top: 1.5%;
  right: 4%;
  display: flex;
  gap: 8px;
  align-items: center;
  margin: 0;
  padding: 5px 16px 5px 5px;
  border-radius: 30px;
  background: var(--club);
  color: var(--cream);
  font: 700 1.15rem var(--font-heading);
  box-shadow: 2px 4px 0 var(--shadow);
  rotate: 4deg;
}

.medal b { display: grid; place-items: center; width: 36px; height: 36px; border-radius: 50%; background: var(--cream); color: var(--club); font-size: 1.4rem }
.medal.under b { background: var(--gold) }
.medal.new { animation: stamp 1.5s ease-in-out }

/* This lines up with the holes, so that their footpath runs on under the board. */
.interval { display: flex; justify-content: center; padding-left: 316px; background: var(--lawn) }
.interval .links { padding: 24px 0; background: linear-gradient(to right, #cdb988 7%, #ebdcb2 0 93%, #cdb988 0) center / calc(100% * 50 / 480) no-repeat }
.board { position: relative; left: 50%; width: min(340px, 100cqw - 36px); padding: 14px 18px; border-radius: 4px; background: var(--club); color: var(--cream); text-align: center; box-shadow: 0 0 0 6px #8a5a36, 6px 10px 0 6px var(--shadow); translate: -50% }
.board h2 { margin: 0; font: 700 1.3rem/1.15 var(--font-heading) }
.board.won h2 { color: var(--gold) }
.board p { margin: 6px 0 0; color: var(--faded); font-size: 0.85rem }

/* With no room beside the hole, its sign goes below, and peeps into view. */
@container course (width < 700px) {
  .plot { flex-direction: column; gap: 0; align-items: center; background: linear-gradient(var(--lawn) 85%, var(--last-lawn)) }
  .links { width: min((100cqh - 48px) * 480 / 760, 100cqw) }
  .medal { font-size: 0.95rem }
  .interval { padding-left: 0 }
}

@keyframes stamp {
  from { scale: 0; translate: -70% 700% }
  15%, 70% { scale: 1.8; translate: -70% 700% }
}
