// The passage, with each word shaded by how often it has gone wrong lately.
import widgets/tabs
import ../../share/scoring { Pick, ScoredVerse, ScoredWord }
import ./verse_views { VerseLine }
import ./word_history { WordHistory }

table Lens      | label: Str {
  both          | "All slips"
  pronunciation | "Pronunciation"
  melody        | "Melody"
}

fn Lens.shade(self, word: ScoredWord) -> Int {
  match self {
    :both => word.shade()
    :pronunciation => word.slips(:pronunciation)
    :melody => word.slips(:melody)
  }
}

// A verse that nobody has judged mustn't look like one that's clean.
fn Lens.gap_in(self, verse: ScoredVerse) -> Text? {
  if not verse.is_heard() { return "Not heard yet" }
  if self is not :pronunciation and verse.melody_sources.is_empty() { return "Melody not judged" }
  none
}

pub view ShadedText(verses: List<ScoredVerse>, to_practice: Pick? = none) {
  var lens = Lens.both
  var opened: (Text, Int)? = none  // a verse's number, and a word's position in it

  <div class="stack">
    <div class="row lenses">
      <tabs.Tabs
        id="lens"
        aria-label="Kind of slip"
        items={Lens.all}
        selected={@lens}
        on.select={@lens = value}
      >
        view label(choice) { {choice.label} }
      </tabs.Tabs>
      <Legend/>
    </div>
    <tabs.Panel id="lens" class="passage">
      for position, scored in verses key scored.verse.number {
        is_picked = to_practice is some(pick) and pick.start <= position < pick.end
        <VerseLine
          verse={scored.verse}
          class.picked={is_picked}
          class.unheard={not scored.is_heard()}
        >
          view margin() {
            <b>{scored.verse.number}</b>
            if @lens.gap_in(scored) is some(gap) { <small>{gap}</small> }
          }
          for word, score in scored.words key word {
            shade = @lens.shade(score)
            <button
              class="plain word shade-{shade}"
              class.cleared={score.has_cleared()}
              data-slips={if shade > 0 { "{shade}" }}
              on.click={@opened = (scored.verse.number, word)}
            >
              {scored.verse.words[word]}
            </button>
          }
        </VerseLine>
      }
    </tabs.Panel>
    <small class="muted">"Tap a word to see who heard it, and when."</small>
    if @opened is some((number, word))
        and verses.first_where(it => it.verse.number == number) is some(scored) {
      <WordHistory scored={scored} word={word} on.close={@opened = none}/>
    }
  </div>
}

view Legend() {
  <div class="legend">
    "Misses in the last five"
    for shade in 1..=scoring.recent_count { <span class="shade-{shade}">"{shade}"</span> }
    <span class="cleared">"cleared"</span>
  </div>
}
