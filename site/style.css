@import "stet/look";

@palette { color: #27479b; gray: warm }

:root {
  --font-heading: "Iowan Old Style", "Palatino Linotype", Palatino, Georgia, serif;
  --font-size: 16px;
  --radius: 10px;
}

.doorway-title { text-align: center; margin-top: 2rem }
.doorway-title svg { width: 2.5rem; height: 2.5rem; color: var(--primary-text) }
.doorway-title strong { display: block; font: 600 1.9rem/1.3 var(--font-heading) }

.short-form { max-width: 28rem }
.sign-in { width: 100%; max-width: 24rem; margin-inline: auto }
.signed-out { visibility: hidden }
.sign-in-again { width: 26rem; border: 0; background: none; box-shadow: none }
.sign-in-again[open] { display: grid; gap: 1rem }
.sign-in-again > .row { order: -1 }
.sign-in-again::backdrop { background: var(--background) }
fieldset[name=code] { display: contents }
