@import "stet/look";

@palette { color: #d62f3c; gray: warm }

:root {
  --cream: #fff8e6;
  --ink: #2b1d16;
  --gold: #ffd54a;
  --crimson: #b3202e;
  --sepia: #8a5a3c;
  --teal: #0e4446; /* index.html's theme-color is this too. */
  --radius: 0.7rem;
  --font-sans: ui-rounded, system-ui, sans-serif;
  --font-heading: Georgia, "Liberation Serif", serif;
}

/* The table is lit from above, and has a faint checked cloth. */
body {
  background:
    radial-gradient(ellipse at 42% 45%, rgb(60 170 160 / 0.4), transparent 70%),
    repeating-linear-gradient(45deg, rgb(0 0 0 / 0.06) 0 2rem, transparent 0 4rem),
    repeating-linear-gradient(-45deg, rgb(0 0 0 / 0.06) 0 2rem, transparent 0 4rem),
    var(--teal);
}

.diner {
  background: none;
  display: grid;
  grid-template: auto 1fr / minmax(0, 1fr);
  max-width: 74rem;
  min-height: 100dvh;
  margin: auto;
  padding: 0.75rem clamp(0.25rem, 2vw, 1.5rem);
  color: var(--cream);
}

.sign { container-type: inline-size; display: flex; align-items: center; gap: 0.25rem; }

.sign h1 {
  margin: 0 auto 0 0.5rem;
  font: italic 700 clamp(1.5rem, 4vw, 2.3rem) / 1.2 var(--font-heading);
  text-shadow: 0 0.08em 0 rgb(0 20 20 / 0.6);
}

.sign em { display: inline-block; color: var(--gold); rotate: -5deg; }

/* A touch screen's buttons are wide, so the name gives way to them. In a wide font, it wraps too. */
@container (width < 21.5rem) {
  .sign h1 { margin-left: 0.25rem; font-size: 1.2rem; line-height: 1; }
  .sign button:not(.icon) { padding-inline: 0.5rem; }
  .sign button:not(.icon) svg { display: none; }
}

main {
  display: grid;
  grid-template-columns: minmax(0, 1fr) 20rem;
  align-items: center;
  gap: 0.5rem 1.5rem;
}

.setting { container-type: inline-size; display: flex; flex-direction: column; }

/* Below 35.5rem there's no room for the ticket beside the tray, whatever the window's shape. */
@media (max-width: 52rem) and (orientation: portrait), (width < 35.5rem) {
  main { grid-template-columns: minmax(0, 1fr); align-content: start; }
}

.sign button { background: none; color: var(--cream); font-weight: 700; }
.sign button:hover { background: rgb(255 248 230 / 0.15); }

dialog { background: var(--cream); color: var(--ink); }
dialog > header { display: flex; align-items: center; gap: 0.75rem; }
dialog > header h2 { margin: 0 auto 0 0; font: italic 700 1.7rem var(--font-heading); }
dialog > header p { margin: 0; font-weight: 700; }

/* In a low window the ticket may have to scroll, but the tray stays in sight. */
@media (max-height: 44rem) and (orientation: landscape) {
  .diner { padding-top: 0.25rem; }
  main { align-items: start; }
}

/* The tray and its message stay in the window, so a very long message makes the tray smaller. */
@media (orientation: landscape) and (width >= 35.5rem) {
  .setting { position: sticky; inset-block: 0; max-height: calc(100dvh - 4rem); }
}

/* A small sideways window gives the tray its whole height, and the rest goes beside it. The message
   comes last, so that the ticket's buttons stay put. The parts' own sheets come after this
   one, so the rules for them start with `main` to outrank those. */
@media (orientation: landscape) and (width >= 35.5rem) and ((width <= 52rem) or (height <= 32rem)) {
  .diner {
    grid-template:
      "stage sign" auto
      "stage ticket" minmax(0, max-content)
      "stage message" minmax(min-content, 1fr)
      / minmax(0, 1fr) clamp(17.5rem, 42vw, 22rem);
    column-gap: 0.25rem;
    height: max(100dvh, 17.5rem);
    padding: 0 0.25rem;
  }

  main, .setting { display: contents; }
  main .stage { grid-area: stage; height: auto; }
  main .stamp { bottom: calc(100% - 0.62em); }

  /* The ticket scrolls by itself, so that the tray and the message stay in view. */
  main .ticket { grid-area: ticket; padding-inline: 0.5rem; overflow-y: auto; }
  main .parked { white-space: normal; }

  /* The message's buttons go under its words. */
  main .message { grid-area: message; flex-wrap: wrap; align-self: start; gap: 0.3rem 1rem; margin-block: 0.25rem; padding-inline: 0.6rem; font-size: 0.875rem; }
  main .choices:has(.ice) button { width: auto; padding-inline: 0.6rem; }
}
