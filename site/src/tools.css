.tools { grid-area: tools; display: flex; justify-content: space-between; padding: 10px 12px }
.tools :global(svg) { width: 18px; height: 18px }
.tools button { flex: 1; flex-direction: column; gap: 3px; height: auto; padding: 8px 10px; border: 0; background: none; box-shadow: none; color: var(--faded); font-size: 0.78rem }
.tools button:hover { background: #ffffff14; color: var(--cream) }

.paper { width: min(680px, 100vw - 20px); max-width: none; background: var(--cream); color: var(--ink) }
.paper:has(:global(table)) { width: min(1040px, 100vw - 20px) }
header { display: flex; align-items: center; justify-content: space-between }
h2 { margin: 0; font: 700 1.5rem var(--font-heading) }

.phone-only { display: none }

@media (width < 760px), (height < 560px) {
  .phone-only { display: inline-flex }
  .tools { padding: 0 6px 4px }
  .tools button { padding: 5px 4px; font-size: 0.7rem }
}
