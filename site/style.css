@import "stet/look";

@palette { color: #1f6b4a; gray: warm }

:root {
  --font-heading: "Iowan Old Style", "Palatino Linotype", Palatino, Georgia, "Liberation Serif", serif;
  --radius: 10px;

  --club: #14382b;
  --sheer-club: #14382be6;
  --cream: #fbf4e2;
  --faded: #a9c4b3;
  --ink: #2c2a20;
  --gold: #ffcf4d;
  --red: #de4b3c;
  --shadow: #0a2a1a42;

  --summer: #a5c96f;
  --autumn: #cbc274;
  --winter: #e2edee;
  --spring: #bddc8c;
}

.club {
  display: grid;
  grid-template:
    "course header" auto
    "course score" auto
    "course contest" auto
    "course controls" auto
    "course notebook" minmax(0, 1fr)
    "course tools" auto
    / minmax(0, 1fr) 350px;
  height: 100dvh;
  background: var(--club);
}

.club > header { grid-area: header; padding: 20px 20px 14px; color: var(--cream) }
.club > aside { grid-area: notebook; overflow: auto; padding: 4px 20px }

.loading { grid-area: course; display: grid; gap: 12px; place-content: center; justify-items: center; padding: 20px; background: var(--summer); color: var(--club); text-align: center }
.loading p { margin: 0 }
.loading small { color: inherit }

.unsaved { position: fixed; inset: auto 8px 6px; z-index: 2; display: flex; gap: 16px; align-items: center; width: fit-content; margin: 0 auto; padding: 8px 16px; border-radius: var(--radius); background: var(--ink); color: var(--cream); font-size: 0.9rem; line-height: 1.2 }
.unsaved button { flex: none; color: inherit }

/* On a phone the notebook moves into a dialog. */
@media (width < 760px), (height < 560px) {
  .club > aside { display: none }
  .club > header { padding: 8px 14px }
  .club h1 { font-size: 1.05rem; line-height: 1.1 }
}

@media (width < 760px) and (orientation: portrait) {
  .club {
    grid-template:
      "header score" auto
      "contest contest" auto
      "course course" minmax(0, 1fr)
      "controls controls" auto
      "tools tools" auto
      / minmax(0, 1fr) auto;
  }

  /* The title shrinks as the score widens, since another line of it would move the hole. */
  .club > header { container-type: size; align-content: center; min-height: 3rem; padding: 0 0 0 14px }
  .club h1 { margin: 0; font-size: min(1.05rem, 13cqw) }
}

/* The caption has four places, below, and any window matches just one of them. */
.caption { z-index: 1; color: var(--cream); text-align: center; pointer-events: none }
.caption:empty { opacity: 0 }

/* In a wide window, it's at the foot of the map. */
@media (width >= 1050px) and (height >= 560px) {
  .caption { grid-area: course; place-self: end center; max-width: calc(100% - 24px); margin: 0 0 10px; padding: 7px 16px; border-radius: 18px; background: var(--sheer-club) }
}

/* In a narrower one, each sign is below its hole, so the caption is at the top of the map. */
@media (width < 1050px) and (height >= 560px) and (orientation: landscape) {
  .caption { grid-area: course; place-self: start center; max-width: calc(100% - 24px); margin: 6px 0 10px; padding: 4px 12px; border-radius: 18px; background: var(--sheer-club); font-size: 0.82rem }
}

/* If that's upright, it has a strip of two lines above the map, whatever it says. A third line hangs
   over the lawn, and ends above any flag. */
@media (width < 1050px) and (orientation: portrait) {
  .club { --caption-strip: 2.25rem }
  .caption { grid-area: course; place-self: start stretch; align-content: center; min-height: var(--caption-strip); margin: 0; padding: 0 6px 3px; background: var(--club); font-size: 0.82rem; line-height: 1.15 }
}

/* On a phone held sideways the hole fills the map, so the caption takes the notebook's place. */
@media (height < 560px) and (orientation: landscape) {
  .caption { grid-area: notebook; place-self: center; max-width: calc(100% - 24px); margin: 0; padding: 0 8px; border-radius: 18px; background: var(--sheer-club); font-size: 0.95rem }
}

@media (prefers-reduced-motion: reduce) {
  *, ::before, ::after { animation-duration: 0s !important; animation-delay: 0s !important; scroll-behavior: auto !important }
}

/* A toast stays clear of the clubhouse's buttons. */
.toasts { --toasts-inset: auto 20px 84px auto }

@media (height < 560px) and (orientation: landscape) {
  .toasts { --toasts-inset: 8px 20px auto auto }
}

.paper tr { --row-background: var(--cream) }
