// The passage as a listener marks it: a box to tick for each verse, and a button for each word.
import ../../share/marks { Kind, Marks, Slip }
import ../../share/passage { Verse }
import ./verse_views { SlipFlags, VerseLine }

pub view MarkingSheet(verses: List<Verse>, marked: Marks, judges_melody: Bool, on.mark: Marks) {
  var chosen_pen = Kind.pronunciation
  live pen = if judges_melody { @chosen_pen } else { Kind.pronunciation }
  live has_all = marked.verses.size == verses.size

  fn set_heard(numbers: List<Text>) { on.mark(Marks { ..marked, verses: numbers }.tidied(verses)) }

  <div class="stack">
    <div class="marking-bar row">
      if judges_melody {
        <div class="segmented" role="group" aria-label="What to mark">
          for kind in Kind.all {
            <button type="button" aria-pressed={kind == @pen} on.click={@chosen_pen = kind}>
              <span class="flag {kind.name}"></span>
              {kind.label}
            </button>
          }
        </div>
      } else {
        <span class="muted">"You're marking pronunciation only."</span>
      }
    </div>
    <div class="passage">
      <label class="every-verse">
        <input
          type="checkbox"
          checked={@has_all}
          on.change={set_heard(if checked { verses.map(verse => verse.number) } else { [] })}
        />
        "I heard every verse"
      </label>
      for verse in verses {
        is_heard = marked.verses.has(verse.number)
        <VerseLine verse={verse} class.unheard={not is_heard}>
          view margin() {
            <label>
              <input
                type="checkbox"
                aria-label="Heard verse {verse.number}"
                checked={is_heard}
                on.change={on.mark(marked.with_verse(verse.number, checked).tidied(verses))}
              />
              {verse.number}
            </label>
          }
          for word, text in verse.words key word {
            kinds = marked.kinds_at(verse.number, word)
            <button
              type="button"
              class="plain word"
              aria-pressed={kinds.has(@pen)}
              on.click={on.mark(
                marked.toggled(Slip { verse: verse.number, word, kind: @pen }).tidied(verses)
              )}
            >
              {text}
              <SlipFlags kinds={kinds}/>
            </button>
          }
        </VerseLine>
      }
    </div>
  </div>
}
