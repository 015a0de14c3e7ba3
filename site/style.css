@import "stet/look";

/* Blue ink on warm paper, with serif headings, like an office handbook. */
@palette { color: #2b4c8c; gray: warm }

:root {
  --font-size: 15px;
  --font-heading: Charter, "Bitstream Charter", "Sitka Text", Cambria, Georgia, serif;
}

.sign-in { width: 100%; max-width: 26rem; margin: 8vh auto 0 }
.sign-in .emblem { width: 2.5rem; height: 2.5rem; color: var(--primary-text) }
.signed-out { visibility: hidden }
.sign-in-again { width: 28rem; border: 0; background: none; box-shadow: none }
.sign-in-again[open] { display: grid; gap: 1rem }
.sign-in-again > .row { order: -1 }
.sign-in-again .sign-in { margin-top: 0 }
.sign-in-again::backdrop { background: var(--background) }
