// The passage as a listener marks it: a box to tick for each verse, and a button for each word.
import icons { Icon }
import ../../share/marks { Kind, Marks, Slip }
import ../../share/passage { Verse }
import ./verse_views { SlipSigns, VerseLine }

// `flags` are what slipped last time, by everyone's reports if `sees_all`, or else by their own.
// `on.tick` hears a change to a box, and `on.mark` a tap on a word.
pub view MarkablePassage(
  verses: List<Verse>,
  marked: Marks,
  judges_melody: Bool,
  flags: List<Slip>,
  sees_all: Bool,
  on.tick: Marks,
  on.mark: Marks,
) {
  var chosen_pen = Kind.pronunciation
  live pen = if judges_melody { @chosen_pen } else { Kind.pronunciation }
  live has_all = marked.verses.size == verses.size
  live marked_set = Set.of(marked.slips)
  live flag_set = Set.of(flags)

  fn set_heard(numbers: List<Text>) { on.tick(Marks { ..marked, verses: numbers }.tidied(verses)) }

  fn toggle(verse: Str, word: Int) {
    on.mark(marked.toggled(Slip { verse, word, kind: @pen }).tidied(verses))
  }

  <div class="stack">
    <div class="marking-bar row">
      if judges_melody {
        <div class="segmented" role="group" aria-label="What to mark">
          for kind in Kind.all {
            <button type="button" aria-pressed={kind == @pen} on.click={@chosen_pen = kind}>
              <span class="slip-sign {kind.name}"></span>
              {kind.label}
            </button>
          }
        </div>
      } else {
        <span class="muted">"You're marking pronunciation only."</span>
      }
    </div>
    <FlagLine flags={flags} sees_all={sees_all}/>
    <div class="passage">
      <label class="every-verse">
        <input
          type="checkbox"
          checked={@has_all}
          on.change={set_heard(if checked { verses.map(verse => verse.number) } else { [] })}
        />
        "I heard every verse"
      </label>
      for verse in verses {
        is_heard = marked.verses.has(verse.number)
        <VerseLine verse={verse} class.unheard={not is_heard}>
          view margin() {
            <label>
              <input
                type="checkbox"
                aria-label="Heard verse {verse.number}"
                checked={is_heard}
                on.change={on.tick(marked.with_verse(verse.number, checked).tidied(verses))}
              />
              {verse.number}
            </label>
          }
          for word, text in verse.words key word {
            kinds = marks.kinds_at(@marked_set, verse.number, word)
            flag_kinds = marks.kinds_at(@flag_set, verse.number, word)

            // Thousands of real buttons would make the form take minutes to send.
            <span
              class="word"
              role="button"
              tabindex="0"
              aria-pressed={kinds.has(@pen)}
              on.click={toggle(verse.number, word)}
              on.keydown={
                if event.key is not ("Enter" | " ") { return }
                event.prevent_default()
                if not event.repeat { toggle(verse.number, word) }
              }
            >
              {text}
              <SlipSigns kinds={kinds}/>
              if not flag_kinds.is_empty() { <Flag kinds={flag_kinds}/> }
            </span>
          }
        </VerseLine>
      }
    </div>
  </div>
}

view FlagLine(flags: List<Slip>, sees_all: Bool) {
  live word_count = Set.of(flags.map(slip => (slip.verse, slip.word))).size
  live kinds = Kind.all.filter(kind => flags.any(slip => slip.kind == kind))

  if flags.is_empty() { return }
  <p class="flag-line">
    <strong>"{@word_count.with_noun("word", "words")} to listen for"</strong>
    " "
    <span>
      if sees_all {
        "A flag shows what slipped last time."
      } else {
        "A flag shows what you marked last time."
      }
      " Tap the word only if it slips again."
    </span>
    <span class="row" aria-hidden="true">
      for kind in @kinds { <span><Flag kinds={[kind]}/>" {kind.name}"</span> }
    </span>
  </p>
}

// A flag differs from a mark's signs in its shape and its place, so it needs no color.
view Flag(kinds: List<Kind>) {
  <span
    class="flag"
    role="img"
    aria-label="(listen for {kinds.map(kind => kind.name).join(" and ")})"
  >
    <Icon name={icons.flag}/>
    for kind in kinds { <span data-kind={kind.name}></span> }
  </span>
}
