@import "stet/look";

@palette { color: #27479b; gray: warm }

:root {
  --font-heading: "Iowan Old Style", "Palatino Linotype", Palatino, Georgia, serif;
  /* These have the trope marks, which many Hebrew fonts lack. */
  --font-passage: "Taamey Frank CLM", "SBL Hebrew", "Ezra SIL", "Noto Serif Hebrew", "Times New Roman", serif;
  --parchment: light-dark(#fffaf0, #211e19);
  --pronunciation: light-dark(#b3391b, #ff9c80);
  --melody: light-dark(#5b3fc4, #b9a7ff);
  --font-size: 16px;
  --radius: 10px;
}

.doorway-title { text-align: center; margin-top: 2rem }
.doorway-title svg { width: 2.5rem; height: 2.5rem; color: var(--primary-text) }
.doorway-title strong { display: block; font: 600 1.9rem/1.3 var(--font-heading) }

.short-form { max-width: 28rem }
.sign-in { width: 100%; max-width: 24rem; margin-inline: auto }
.signed-out { visibility: hidden }
.sign-in-again { width: 26rem; border: 0; background: none; box-shadow: none }
.sign-in-again[open] { display: grid; gap: 1rem }
.sign-in-again > .row { order: -1 }
.sign-in-again::backdrop { background: var(--background) }
fieldset[name=code] { display: contents }

/* The pens stay at the top of the window instead. */
.shell > header { position: static }

/* Home */

.reading-cards { display: grid; grid-template-columns: repeat(auto-fill, minmax(17rem, 1fr)); gap: 1rem }
.reading-card { display: flex; flex-direction: column; align-items: start; gap: 0.3rem; background: var(--parchment); color: inherit; text-decoration: none }
.reading-card:hover { border-color: var(--primary-text) }
.reading-card h2 { font-size: 1.5rem }
.reading-card .muted { flex: 1; margin-bottom: 0.5rem }
.invitation { border-color: var(--primary-text) }

/* A reading's frame */

.reading-nav { display: flex; gap: 1.5rem; border-bottom: 1px solid var(--border); overflow-x: auto }
.reading-nav a {
  padding: 0.6rem 0;
  border-bottom: 2px solid transparent;
  border-radius: 0;
  color: var(--muted-foreground);
  font-weight: 500;
  text-decoration: none;
  white-space: nowrap;
}
.reading-nav a:hover { color: var(--foreground) }
.reading-nav a[aria-current] { border-color: var(--primary-text); color: var(--primary-text) }

/* Verses */

.passage { padding: 0.25rem 0; border: 1px solid var(--border); border-radius: var(--radius); background: var(--parchment) }
.verse { display: grid; grid-template-columns: minmax(2.5rem, auto) 1fr; gap: 0.5rem; align-items: baseline; padding: 0.75rem 1rem }
.verse + .verse { border-top: 1px solid color-mix(in srgb, var(--border) 60%, transparent) }
.verse-margin { color: var(--muted-foreground); font-size: 0.85rem; font-variant-numeric: tabular-nums }
.words { display: flex; flex-wrap: wrap; gap: 0.3rem 0.2rem; min-width: 0; font: var(--word-size, 1.7rem) / 1.7 var(--font-passage) }
.word { padding: 0 0.2em; border-radius: 6px; font: inherit; overflow-wrap: anywhere }
.passage-field { min-height: 10rem; max-height: 24rem; font: 1.25rem/1.8 var(--font-passage) }
.preview { --word-size: 1.2rem; max-height: 22rem; overflow-y: auto }
.preview .word { box-shadow: inset 0 0 0 1px var(--border); background: var(--background) }

/* Marking */

.unheard { background: var(--background); border-radius: inherit }
.unheard .words { color: var(--muted-foreground) }
button.word { width: auto; color: inherit; cursor: pointer }
button.word:hover { outline: 1px solid var(--muted-foreground) }
.word:has(.flags) { position: relative; background: color-mix(in srgb, var(--ink) 14%, transparent); box-shadow: inset 0 -3px var(--ink) }
.word:has(.melody), .melody { --ink: var(--melody) }
.word:has(.pronunciation), .pronunciation { --ink: var(--pronunciation) }
.flags { position: absolute; top: -0.55rem; inset-inline-end: -0.2rem; display: flex; gap: 2px }
.flag { display: inline-grid; place-items: center; width: 1.1rem; height: 1.1rem; border-radius: 50%; background: var(--ink); color: var(--background); font: 700 0.7rem/1 var(--font-sans) }
.flag.pronunciation::before { content: "P" / "" }
.flag.melody::before { content: "♪" / "" }
.marking-bar, .save-bar { position: sticky; z-index: 1; padding-block: 0.6rem; background: var(--background) }
.marking-bar { top: 0 }
.save-bar { bottom: 0; align-items: center; border-top: 1px solid var(--border) }
.save-bar output { margin-inline-end: auto; font-weight: 500 }

@media (max-width: 40rem) {
  :root { --word-size: 1.45rem }
  .reading-nav { gap: 1rem; font-size: 0.9rem }
  .verse { grid-template-columns: 1fr; gap: 0.25rem; padding-inline: 0.75rem }
}
