.scoreboard { grid-area: score; display: grid; grid-template-columns: 1fr 1fr auto; gap: 14px; margin: 0 20px; padding: 12px 0; border-block: 1px solid #ffffff26 }
dt, span { color: var(--faded); font-size: 0.7rem; font-weight: 700; letter-spacing: 0.1em; text-transform: uppercase }
dd { margin: 0; color: var(--cream); font: 700 1.9rem/1.1 var(--font-heading); white-space: nowrap }
small { color: var(--faded); font: italic 1rem var(--font-heading) }

/* Its height doesn't depend on what it says, so the hole never shifts under the player's hand. */
.contest { grid-area: contest; display: flex; gap: 8px; align-items: center; justify-content: space-between; height: 58px; margin: 0 20px; border-bottom: 1px solid #ffffff26 }
p { margin: 0; line-height: 1.2; white-space: nowrap }
span { display: block }
b { color: var(--cream); font: 700 1.3rem/1.2 var(--font-heading) }
.threat { text-align: end }
.threat b { color: var(--gold) }
.threat .caught { color: #ffa396 }

@media (width < 760px), (height < 560px) {
  .contest { height: 30px }
  span { display: inline; font-size: 0.6rem; letter-spacing: 0.04em }
  b { font-size: 0.95rem }
}

@media (height < 560px) and (orientation: landscape) {
  .scoreboard { padding: 4px 0 }
  dd { font-size: 1.4rem }
}

@media (width < 760px) and (orientation: portrait) {
  .scoreboard { grid-template-columns: repeat(3, auto); margin: 0 14px; padding: 6px 0; border: 0 }
  dt { font-size: 0.6rem }
  dd { font-size: 1.3rem }
  small { font-size: 0.8rem }
  .contest { margin: 0 14px; border-top: 1px solid #ffffff26; border-bottom: 0 }
}
