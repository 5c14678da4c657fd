.tools { grid-area: tools; display: flex; justify-content: space-between; padding: 10px 12px }
.tools button { flex-direction: column; gap: 3px; height: auto; padding: 8px 10px; border: 0; background: none; box-shadow: none; color: var(--faded); font-size: 0.78rem }
.tools button:hover { background: #ffffff14; color: var(--cream) }

.paper { --background: var(--cream); --card: var(--cream); width: min(680px, 100vw - 20px); max-width: none; background: var(--cream); color: var(--ink) }
header { display: flex; align-items: center; justify-content: space-between }
h2 { margin: 0; font: 700 1.5rem var(--font-heading) }
