.notebook { padding: 16px; border-radius: 4px; background: var(--cream); color: var(--ink) }
h2, p, ul, ol, li { margin: 0; padding: 0 }
h2 { font: 700 1.2rem var(--font-heading) }
.hint { margin: 2px 0 8px; color: #77694a; font-size: 0.8rem }

li { display: flex; gap: 8px; align-items: center; justify-content: space-between }
.tally { height: 30px; border-bottom: 1px solid #e3d7b8 }
.name { flex: 1; white-space: nowrap }
.tally b { width: 12px; text-align: end }
.favorite { color: #c93a2c; font-weight: 700 }

.boxes { display: flex; gap: 4px }
i { width: 13px; height: 13px; border: 1.5px solid #e3d7b8; border-radius: 50%; transition: background 300ms }
.played { border-color: #b3a47e }
.marked { border-color: currentColor; background: currentColor }
.struck { position: relative; background: #cdbf9b }
.struck::after { content: ""; position: absolute; inset: calc(50% - 1px) -4px; background: var(--ink); rotate: -35deg }

.verdict { margin-top: 12px; font: italic 1.05rem var(--font-heading) }
strong { color: #c93a2c }

ol { margin-top: 12px; padding-top: 10px; border-top: 1px dashed #cdbf9b; font-size: 0.85rem; line-height: 1.6 }
ol span + span { color: #77694a }
