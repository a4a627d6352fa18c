// How verses are drawn, wherever they appear.
import ../../share/marks { Kind }
import ../../share/passage { Verse }
import ../../share/verse_display { as_in_scroll, has_any_hebrew, is_right_to_left }

// `margin` goes beside the verse, and the children are its words.
pub view VerseLine(verse: Verse, margin: view(), children: view(), ...div) {
  <div class="verse" dir={if is_right_to_left(verse) { "rtl" } else { "ltr" }} ...>
    <div class="verse-margin">margin()</div>
    <div class="words" lang={if is_right_to_left(verse) { "he" }} translate="no">
      children()
    </div>
  </div>
}

pub view PlainVerse(verse: Verse, is_as_in_scroll: Bool = false) {
  <VerseLine verse={verse}>
    view margin() { {verse.number} }
    for i, word in verse.words key i {
      <span class="word">
        if is_as_in_scroll { {as_in_scroll(word)} } else { {word} }
      </span>
    }
  </VerseLine>
}

// Like the practice book of that name, this shows verses as printed or as they are in the scroll.
pub view Tikkun(verses: List<Verse>, starts_as_in_scroll: Bool = false) {
  var is_as_in_scroll = starts_as_in_scroll

  <div class="stack">
    if verses.any(has_any_hebrew) {
      <label>
        <input type="checkbox" role="switch" checked={edit @is_as_in_scroll}/>
        "As in the scroll, with no vowels or trope"
      </label>
    }
    <div class="passage">
      for verse in verses {
        <PlainVerse verse={verse} is_as_in_scroll={@is_as_in_scroll}/>
      }
    </div>
  </div>
}

// Goes inside a marked word. Each kind has a sign as well as a color, which the style sheet draws.
pub view SlipSigns(kinds: List<Kind>) {
  if kinds.is_empty() { return }
  <span class="slip-signs">
    for kind in kinds {
      <span class="slip-sign {kind.name}" role="img" aria-label="({kind.name})"></span>
    }
  </span>
}
