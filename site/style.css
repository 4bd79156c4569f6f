@import "stet/look";

@palette { color: #4a55c8 }

:root {
  --font-heading: Charter, "Iowan Old Style", Georgia, serif;
  --font-size: 15px;
}

.eyebrow { font-size: .8rem; font-weight: 600; letter-spacing: .08em; text-transform: uppercase; color: var(--muted-foreground) }

.pair { display: grid; grid-template-columns: 1fr 1fr; gap: 1rem }

.sign-in { width: 100%; max-width: 24rem; margin-inline: auto }
.signed-out { visibility: hidden }
.sign-in-again { width: 26rem; border: 0; background: none; box-shadow: none }
.sign-in-again[open] { display: grid; gap: 1rem }
.sign-in-again > .row { order: -1 }
.sign-in-again::backdrop { background: var(--background) }
fieldset[name=code] { display: contents }
