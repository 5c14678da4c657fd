.scoreboard { grid-area: score; display: grid; grid-template-columns: 1fr 1fr auto; gap: 14px; margin: 0 20px; padding: 12px 0; border-block: 1px solid #ffffff26 }
dt { color: var(--faded); font-size: 0.7rem; font-weight: 700; letter-spacing: 0.1em; text-transform: uppercase }
dd { margin: 0; color: var(--cream); font: 700 1.9rem/1.1 var(--font-heading); white-space: nowrap }
small { color: var(--faded); font: italic 1rem var(--font-heading) }

@media (width < 760px) and (orientation: portrait) {
  .scoreboard { grid-template-columns: repeat(3, auto); margin: 0 14px; padding: 6px 0; border: 0 }
  dt { font-size: 0.6rem }
  dd { font-size: 1.3rem }
  small { font-size: 0.8rem }
}
