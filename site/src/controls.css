.controls { grid-area: controls; display: grid; grid-template-columns: 1.25fr 1fr auto; gap: 14px; align-items: center; padding: 12px 20px; background: none }
label { gap: 2px; min-width: 0; color: var(--faded); font-size: 0.8rem; font-weight: 400; white-space: nowrap }
b { color: var(--cream); font-variant-numeric: tabular-nums }
input { width: 100%; min-width: 0; accent-color: var(--gold); --primary: var(--gold); --primary-text: var(--gold) }

button { height: 44px; padding: 0 18px; border: 0; background: var(--gold); color: var(--ink); font-weight: 700 }
button[aria-disabled="true"] { opacity: 0.45 }

@media (width < 760px) {
  .controls { padding: 8px 14px 2px }
}
