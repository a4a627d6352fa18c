@import "stet/look";

@palette { color: #27479b; gray: warm }

:root {
  --font-heading: "Iowan Old Style", "Palatino Linotype", Palatino, Georgia, serif;
  /* These have the trope marks, which many Hebrew fonts lack. */
  --font-passage: "Taamey Frank CLM", "SBL Hebrew", "Ezra SIL", "Noto Serif Hebrew", "Times New Roman", serif;
  --parchment: light-dark(#fffaf0, #211e19);
  --velvet: light-dark(#1f3778, #1c2c58);
  --picked: light-dark(#edf2ff, #1d2438);
  --pronunciation: light-dark(#b3391b, #ff9c80);
  --melody: light-dark(#5b3fc4, #b9a7ff);
  --font-size: 16px;
  --radius: 10px;
}

.doorway-title { text-align: center; margin-top: 2rem }
.doorway-title svg { width: 2.5rem; height: 2.5rem; color: var(--primary-text) }
.doorway-title strong { display: block; font: 600 1.9rem/1.3 var(--font-heading) }

.doorway { max-width: 32rem }
.doorway-title p { margin-inline: auto }
.doorway-title .words { justify-content: center; margin-block: 1.25rem 0.5rem }

.full-form { max-width: none }
.people small, .spots small { white-space: normal; overflow-wrap: anywhere }
.people li { gap: 0.75rem }
.note {
  padding: 0.75rem 1rem;
  border-radius: var(--radius);
  background: var(--picked);
  color: var(--foreground);
  white-space: pre-wrap;
  overflow-wrap: anywhere;
}
.short-form { max-width: 28rem }
.sign-in { width: 100%; max-width: 24rem; margin-inline: auto }
.signed-out { visibility: hidden }
.sign-in-again { width: 26rem; border: 0; background: none; box-shadow: none }
.sign-in-again[open] { display: grid; gap: 1rem }
.sign-in-again > .row { order: -1 }
.sign-in-again::backdrop { background: var(--background) }
fieldset[name=code] { display: contents }

/* The pens stay at the top of the window instead. */
.shell > header { position: static }

/* Home */

.reading-cards {
  display: grid;
  grid-template-columns: repeat(auto-fill, minmax(17rem, 1fr));
  gap: 1rem;
}
.reading-card {
  display: flex;
  flex-direction: column;
  align-items: start;
  gap: 0.3rem;
  background: var(--parchment);
  color: inherit;
  text-decoration: none;
}
.reading-card:hover { border-color: var(--primary-text) }
.reading-card h2 { font: 600 1.6rem/1.2 var(--font-heading) }
.reading-card .muted { flex: 1; margin-bottom: 0.5rem }
.invitation { border-color: var(--primary-text) }

/* A reading's frame */

.reading-nav {
  display: flex;
  gap: 1.5rem;
  border-bottom: 1px solid var(--border);
  overflow-x: auto;
}
.reading-nav a {
  padding: 0.6rem 0;
  border-bottom: 2px solid transparent;
  border-radius: 0;
  color: var(--muted-foreground);
  font-weight: 500;
  text-decoration: none;
  white-space: nowrap;
}
.reading-nav a:hover { color: var(--foreground) }
.reading-nav a[aria-current] { border-color: var(--primary-text); color: var(--primary-text) }

/* Verses */

.passage {
  overflow: clip;
  border: 1px solid var(--border);
  border-radius: var(--radius);
  background: var(--parchment);
}
.verse {
  display: grid;
  grid-template-columns: 4rem 1fr;
  gap: 0.5rem;
  align-items: baseline;
  padding: 0.75rem 1rem;
}
.verse + .verse { border-top: 1px solid color-mix(in srgb, var(--border) 60%, transparent) }
.verse-margin {
  color: var(--muted-foreground);
  font-size: 0.85rem;
  font-variant-numeric: tabular-nums;
}
.words {
  display: flex;
  flex-wrap: wrap;
  gap: 0.3rem 0.2rem;
  min-width: 0;
  font: var(--word-size, 1.7rem) / 1.7 var(--font-passage);
}
.word { padding: 0 0.2em; border-radius: 6px; font: inherit; overflow-wrap: anywhere }
.passage-field { min-height: 10rem; max-height: 24rem; font: 1.25rem/1.8 var(--font-passage) }
.preview-column { --gap: 0.4rem }
.preview { --word-size: 1.2rem; max-height: 24rem; overflow: auto }
.preview .word { box-shadow: inset 0 0 0 1px var(--border); background: var(--background) }

/* Marking */

.unheard { background: var(--background) }
.unheard .words { color: var(--muted-foreground) }
button.word { width: auto; color: inherit; cursor: pointer }
.word[role=button] { cursor: pointer; user-select: none; touch-action: manipulation }
:is(button, [role=button]).word:hover { outline: 1px solid var(--muted-foreground) }
.word:has(.slip-signs) {
  position: relative;
  background: color-mix(in srgb, var(--ink) 14%, transparent);
  box-shadow: inset 0 -3px var(--ink);
}
.word:has(.melody), .melody { --ink: var(--melody) }
.word:has(.pronunciation), .pronunciation { --ink: var(--pronunciation) }
.slip-signs {
  position: absolute;
  top: -0.55rem;
  inset-inline-end: -0.2rem;
  display: flex;
  gap: 2px;
}
.slip-sign {
  display: inline-grid;
  place-items: center;
  width: 1.1rem;
  height: 1.1rem;
  border-radius: 50%;
  background: var(--ink);
  color: var(--background);
  font: 700 0.7rem/1 var(--font-sans);
}
.slip-sign.pronunciation::before, .flag [data-kind=pronunciation]::before { content: "P" / "" }
.slip-sign.melody::before, .flag [data-kind=melody]::before { content: "♪" / "" }
/* A mark's sign is a colored disc above its word, so a flag is a dashed box below it. */
.flag {
  display: inline-flex;
  align-items: center;
  gap: 0.2rem;
  padding: 0.1rem 0.25rem;
  border: 1px dashed;
  color: var(--foreground);
  font: 600 0.8rem/1 var(--font-sans);
  direction: ltr;
}
.flag svg { width: 0.75rem; height: 0.75rem; fill: currentColor }
.flag [data-kind=melody] { font-size: 1.05rem; line-height: 0.8rem }
.word .flag { display: flex; width: fit-content; margin: 0 auto 0.4rem }
.words:has(.flag) { align-items: start }
.flag-line { display: flex; flex-wrap: wrap; gap: 0.25rem 0.75rem; max-width: none }
.every-verse {
  width: auto;
  padding: 0.75rem 1rem;
  border-bottom: 1px solid var(--border);
  font-weight: 500;
}
.marking-bar, .save-bar {
  position: sticky;
  z-index: 1;
  padding-block: 0.6rem;
  background: var(--background);
}
.marking-bar { top: 0 }
.save-bar { bottom: 0; align-items: center; border-top: 1px solid var(--border) }
.save-bar output { margin-inline-end: auto; font-weight: 500 }

/* Run-throughs */

.occasion { max-width: 28rem }
.verse-range { display: grid; grid-template-columns: 1fr 1fr; gap: 1rem }

/* Progress */

.next-step {
  display: flex;
  flex-wrap: wrap;
  align-items: center;
  gap: 1rem;
  padding: 1.25rem 1.5rem;
  border-radius: var(--radius);
  background: var(--velvet);
  color: #fff;
}
.next-step > svg { width: 2rem; height: 2rem; color: #f2cf7a }
.next-step > div { flex: 1 1 13rem }
.next-step h2 { color: inherit; font: 600 1.6rem/1.2 var(--font-heading) }
.next-step .button { border-color: transparent; background: #f2cf7a; color: #241b05 }
.progress-columns {
  display: grid;
  grid-template-columns: minmax(0, 1fr) 20rem;
  gap: 2.5rem;
  align-items: start;
  margin-top: 1rem;
}
.progress-columns aside { --gap: 2rem }
.spots .word { flex: none; font: 1.35rem/1.7 var(--font-passage) }
.lenses { justify-content: space-between }
.legend {
  display: flex;
  align-items: center;
  gap: 3px;
  color: var(--muted-foreground);
  font-size: 0.8rem;
}
.legend span { padding: 0.1rem 0.45rem; border-radius: 4px }
.legend span:first-of-type, .legend .cleared { margin-inline-start: 0.3rem }
.verse-margin small { display: block; font-size: 0.7rem; line-height: 1.2 }
.picked { background: var(--picked) }
.picked .verse-margin b {
  padding: 0.15rem 0.45rem;
  border-radius: 1rem;
  background: var(--primary);
  color: var(--primary-foreground);
}

.practice { --word-size: clamp(1.7rem, 4vw, 2.4rem); margin-block: 0.5rem 1rem }
.word-history .word { font: 2.2rem/1.6 var(--font-passage) }
.verdicts { margin: 0.5rem 0 0; padding: 0 }
.verdicts li {
  display: grid;
  grid-template-columns: 4.5rem 1fr;
  align-items: baseline;
  justify-items: start;
  gap: 0 0.5rem;
  padding-block: 0.2rem;
  overflow-wrap: anywhere;
}
.verdicts small { grid-column: 2 }

:root .shade-1 { background: light-dark(#fdeab4, #4a3b12); color: var(--foreground) }
:root .shade-2 { background: light-dark(#fbcd7e, #6e4a12); color: var(--foreground) }
:root .shade-3 { background: light-dark(#f5a060, #944d16); color: var(--foreground) }
:root .shade-4 { background: light-dark(#c9481f, #b8401c); color: #fff }
:root .shade-5 { background: light-dark(#8f1d1d, #dc2626); color: #fff }
:root .cleared { background: light-dark(#dcf2df, #173a24); color: light-dark(#14572b, #a5e8b8) }
.words .word { position: relative }
.words .word[data-slips]::after, .words .cleared::after {
  content: attr(data-slips);
  position: absolute;
  top: -0.4rem;
  inset-inline-end: -0.2rem;
  width: 1rem;
  border-radius: 50%;
  background: var(--background);
  box-shadow: 0 0 0 1px var(--border);
  color: var(--foreground);
  font: 600 0.65rem/1rem var(--font-sans);
  text-align: center;
}
.words .cleared::after { content: "✓"; color: inherit }
.word, .legend { print-color-adjust: exact }

@media (max-width: 60rem) {
  .progress-columns { grid-template-columns: minmax(0, 1fr) }
}

@media (max-width: 40rem) {
  :root { --word-size: 1.45rem }
  .save-bar output { font-size: 0.85rem; white-space: nowrap }
  .save-bar button { flex: none }
  .reading-nav { flex-wrap: wrap; gap: 0 1rem; font-size: 0.9rem }
  .verse { grid-template-columns: 1fr; gap: 0.25rem; padding-inline: 0.75rem }
}
