.total { margin: 14px 0 0; font: italic 1.05rem var(--font-heading) }
