.course { grid-area: course; container: course / size; margin-top: var(--caption-strip, 0); overflow: hidden auto; background: var(--summer); outline-offset: -3px; scrollbar-color: #14382b80 transparent }

.return { grid-area: course; place-self: start center; z-index: 1; margin-top: 12px; border: 0; border-radius: 20px; background: var(--gold); color: var(--ink); font-weight: 700; box-shadow: 0 3px 12px var(--shadow) }

/* In a narrow window, the caption is at the top. */
@media (width < 1050px) {
  .return { place-self: end center; margin-bottom: 12px }
}
