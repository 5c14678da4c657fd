.sign {
  position: relative;
  display: grid;
  flex: none;
  gap: 12px;
  align-self: center;
  width: 300px;
  margin: 28px 0;
  padding: 22px 20px 14px;
  border-radius: 4px;
  background: var(--cream);
  color: var(--ink);
  box-shadow: 0 0 0 6px #8a5a36, 6px 10px 0 6px var(--shadow);
  rotate: -1deg;
}

header p { color: #77694a; font-size: 0.75rem; font-weight: 700; letter-spacing: 0.1em; text-transform: uppercase }
h2 { font: 700 1.7rem/1.1 var(--font-heading) }
h2, p { margin: 0 }
.words { font: 1.05rem/1.35 var(--font-heading) }

.stamps { display: flex; flex-wrap: wrap; gap: 6px 8px; margin: 0; padding: 0; list-style: none }
.stamps li { margin: 0; padding: 1px 8px; border: 2px solid; border-radius: 4px; font-size: 0.85rem; font-weight: 800; rotate: -3deg }
.stamps li:nth-child(even) { rotate: 2deg }
.won { color: #1f6b4a }
.lost { color: #c93a2c }
.halved { color: #77694a }

.exhibit { display: flex; gap: 12px; align-items: center; padding-top: 12px; border-top: 1px dashed #cdbf9b }
.exhibit .words { font-size: 1rem }
.favorite { --tone: #c93a2c }
.miss { --tone: #946000 }
button { min-height: 30px; margin-top: 8px; padding: 0 12px 0 9px; border: 1.5px solid; border-radius: 15px; background: none; color: var(--tone); font-size: 0.82rem; font-weight: 700 }
button:hover { background: #fff }

.sketch { flex: none; width: 64px }
.outline { fill: #dfe8c4; stroke: #77694a; stroke-width: 9; stroke-linejoin: round }
.piece { stroke: #a79a78; stroke-linecap: round }
.water { stroke: #8cc8e2 }
.sand { stroke: #ecd08c }
.cup { fill: var(--ink) }
.route { fill: none; stroke: var(--tone); stroke-width: 13; stroke-linecap: round; stroke-linejoin: round }
.rest { fill: #fff; stroke: var(--tone); stroke-width: 11 }

footer { display: flex; gap: 8px; align-items: center; justify-content: end; color: #77694a; font: italic 1rem var(--font-heading) }
.portrait { width: 40px }

@container course (width < 700px) {
  .sign { width: min(360px, 100cqw - 36px); margin: -10px 0 36px; padding-top: 10px; rotate: none }
  h2 { font-size: 1.4rem }
}
