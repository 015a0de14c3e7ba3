@import "stet/look";

/* Blue ink on warm paper, with serif headings, like an office handbook. */
@palette { color: #2b4c8c; gray: warm }

:root {
  --font-size: 15px;
  --font-heading: Charter, "Bitstream Charter", "Sitka Text", Cambria, Georgia, serif;
}

main.narrow > form { max-width: none }
.row-link { font-weight: 600 }
nav .badge { border-radius: 1rem; background: var(--primary); color: var(--primary-foreground) }

/* A main column with a narrow one beside it, which goes underneath on a small screen. */
.with-aside { display: grid; grid-template-columns: minmax(0, 1fr); gap: 2rem; align-items: start }
.with-aside > aside { gap: 1.75rem }
@media (width >= 60rem) { .with-aside { grid-template-columns: minmax(0, 1fr) 21rem } }

/* A second line in a table's cell. */
.under { display: block; color: var(--muted-foreground); font-weight: 400 }

.eyebrow { margin: 0; color: var(--primary-text); font-size: 0.78rem; font-weight: 600; letter-spacing: 0.06em; text-transform: uppercase }

.sign-in { width: 100%; max-width: 26rem; margin: 8vh auto 0 }
.sign-in .emblem { width: 2.5rem; height: 2.5rem; color: var(--primary-text) }
.signed-out { visibility: hidden }
.sign-in-again { width: 28rem; border: 0; background: none; box-shadow: none }
.sign-in-again[open] { display: grid; gap: 1rem }
.sign-in-again > .row { order: -1 }
.sign-in-again .sign-in { margin-top: 0 }
.sign-in-again::backdrop { background: var(--background) }
