.total, .record { margin: 14px 0 0; font: italic 1.05rem var(--font-heading) }
.record { margin: 2px 0 10px }
h3 { margin: 20px 0 0; font: 700 1.2rem var(--font-heading) }
