// The hearings behind one word's shade.
import icons { Icon }
import locale
import widgets/dialog
import ../../share/marks { Kind }
import ../../share/scoring { ScoredVerse, ScoredWord, Source }

pub view WordHistory(scored: ScoredVerse, word: Int, on.close) {
  score = scored.words.get(word) else return

  <dialog.Dialog class="word-history" aria-label="This word's hearings" on.close={on.close()}>
    <div class="stack">
      <div class="row">
        <bdi class="word shade-{score.shade()}" class.cleared={score.has_cleared()}>
          {scored.verse.words[word]}
        </bdi>
        <span class="muted">"Verse {scored.verse.number}"</span>
        <button class="ghost icon end" aria-label="Close" on.click={on.close()}>
          <Icon name={icons.x}/>
        </button>
      </div>
      <Verdicts
        kind={:pronunciation}
        word={word}
        score={score}
        sources={scored.pronunciation_sources}
      />
      <Verdicts kind={:melody} word={word} score={score} sources={scored.melody_sources}/>
    </div>
  </dialog.Dialog>
}

view Verdicts(kind: Kind, word: Int, score: ScoredWord, sources: List<Source>) {
  <div>
    <h3>
      if sources.is_empty() {
        "{kind.label}: not judged yet"
      } else {
        "{kind.label}: slipped in {score.slips(kind)} of the last {sources.size}"
      }
    </h3>
    <ul class="verdicts">
      verdicts = score.verdicts(kind).reversed()
      for i, source in sources.reversed() key i {
        <li>
          if verdicts[i] {
            <span class="badge danger">"Slipped"</span>
          } else {
            <span class="badge success">"Clean"</span>
          }
          <span>{who_said_what(source, word)}</span>
          <small class="muted">{locale.date_time(source.heard_at)}</small>
        </li>
      }
    </ul>
  </div>
}

fn who_said_what(source: Source, word: Int) -> Text {
  marked_by = source.judges.filter(it => it.marked.has(word)).map(it => it.listener)
  clean_to = source.judges.filter(it => not it.marked.has(word)).map(it => it.listener)

  // If they all agree, the line's badge says what they heard.
  if marked_by.is_empty() or clean_to.is_empty() { return (marked_by + clean_to).join(", ") }
  "{marked_by.join(", ")} marked it. {clean_to.join(", ")} heard it clean."
}
