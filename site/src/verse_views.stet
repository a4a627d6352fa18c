// How verses are drawn, wherever they appear.
import ../../share/marks { Kind }
import ../../share/passage { Verse }

// `margin` goes beside the verse, and the children are its words.
pub view VerseLine(verse: Verse, margin: view(), children: view(), ...div) {
  <div class="verse" dir={if verse.is_hebrew() { "rtl" } else { "ltr" }} ...>
    <div class="verse-margin">margin()</div>
    <div class="words" lang={if verse.is_hebrew() { "he" }} translate="no">
      children()
    </div>
  </div>
}

pub view PlainVerse(verse: Verse, is_as_in_scroll: Bool = false) {
  <VerseLine verse={verse}>
    view margin() { {verse.number} }
    for i, word in verse.words key i {
      <span class="word">
        if is_as_in_scroll { {passage.as_in_scroll(word)} } else { {word} }
      </span>
    }
  </VerseLine>
}

// Goes inside a word. Each kind has a sign as well as a color, which the style sheet draws.
pub view SlipFlags(kinds: List<Kind>) {
  if kinds.is_empty() { return }
  <span class="flags">
    for kind in kinds {
      <span class="flag {kind.name}" role="img" aria-label="({kind.name})"></span>
    }
  </span>
}

pub view PassageHint() {
  <small class="muted">
    "Paste the Hebrew or a transliteration. A verse ends with its line, or at a sof pasuq. Begin the first with its number, such as 12:1, and the rest follow on."
  </small>
}

type Preview = verses(List<Verse>) | problem(Text)

fn preview_of(text: Str) -> Preview {
  :verses(passage.parse(text) catch problem { return :problem(problem.reason) })
}

// Shows how what the tutor has typed will be divided.
pub view PassagePreview(text: Str) {
  if text.is_blank() { return }
  match preview_of(text) {
    :problem(reason) => <p class="alert warning">{reason}</p>
    :verses(verses) => {
      word_count = verses.sum(verse => verse.words.size)
      <p role="status">
        "{verses.size.with_noun("verse", "verses")} and {word_count.with_noun("word", "words")}"
      </p>
      <div class="passage preview">
        for verse in verses { <PlainVerse verse={verse}/> }
      </div>
    }
  }
}
