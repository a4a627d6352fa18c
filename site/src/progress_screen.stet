// What the student and the tutor come for: the verses to practice, the shaded text, and the words
// that are still trouble or have cleared.
import icons { Icon }
import locale
import ../../share/marks { Kind }
import ../../share/scoring { ScoredVerse, ScoredWord }
import ../../src/progress { Progress }
import ./reading_layout { ReadingLayout }
import ./shaded_text { ShadedText }
import ./verse_names { name_of_pick }

view ProgressScreen(id: Text) at "/readings/{id}/progress" in ReadingLayout {
  live standing = await Server.progress.of(id)
  live spots = spots_in(@standing.verses)
  live trouble =
    @spots.filter(spot => spot.score.shade() > 0).sorted_by(spot => -spot.score.all_slips())
  live cleared =
    @spots.filter(spot => spot.score.has_cleared()).sorted_by(spot => -spot.score.times_ever_wrong)

  <NextStep id={id} standing={@standing}/>
  <dl class="stats">
    <div><dt>"Hearings"</dt><dd>"{@standing.hearing_count}"</dd></div>
    <div><dt>"Verses heard"</dt><dd>"{heard_count(@standing)} of {@standing.verses.size}"</dd></div>
    <div><dt>"Trouble spots"</dt><dd>"{@trouble.size}"</dd></div>
    <div><dt>"Cleared"</dt><dd>"{@cleared.size}"</dd></div>
  </dl>
  <div class="progress-columns">
    <ShadedText verses={@standing.verses} to_practice={@standing.to_practice}/>
    <aside class="stack">
      <SpotList title="Trouble spots" spots={@trouble} class="trouble-list">
        "Words that slipped in a recent hearing will be listed here."
      </SpotList>
      <SpotList title="Cleared" spots={@cleared} class="cleared-list">
        "A word moves here after five clean hearings."
      </SpotList>
    </aside>
  </div>
}

fn heard_count(standing: Progress) -> Int { standing.verses.count(verse => verse.is_heard()) }

view NextStep(id: Text, standing: Progress) {
  <div class="next-step">
    if standing.to_practice is some(pick) {
      picked = standing.verses[pick.start..pick.end]
      total = standing.verses.sum(verse => verse.all_slips())
      <Icon name={icons.repeat}/>
      <div>
        <h2>"Practice {name_of_pick(picked)}"</h2>
        <p>
          "That covers {picked.sum(verse => verse.all_slips())} of {total.with_noun("recent slip", "recent slips")}."
        </p>
      </div>
      <a class="button" href="/readings/{id}/progress/practice">"Start practicing"</a>
    } else if standing.hearing_count == 0 {
      <Icon name={icons.ear}/>
      <div>
        <h2>"Waiting for a first hearing"</h2>
        <p>"The text is shaded as the tutor and the family report what they hear."</p>
      </div>
      <a class="button" href="/readings/{id}/people">"See who's listening"</a>
    } else {
      unheard = standing.verses.size - heard_count(standing)
      <Icon name={icons.sparkles}/>
      <div>
        <h2>"No recent slips"</h2>
        <p>
          if unheard > 0 {
            "Nobody has heard {unheard} of the verses yet."
          } else {
            "Keep chanting it from start to finish."
          }
        </p>
      </div>
    }
  </div>
}

// A word, taken out of its verse.
data Spot { verse: Text, position: Int, text: Text, score: ScoredWord }

fn spots_in(verses: [ScoredVerse]) -> List<Spot> {
  var spots = List<Spot>()
  for scored in verses {
    for position, score in scored.words {
      spots.push(Spot {
        verse: scored.verse.number,
        position,
        text: scored.verse.words[position],
        score,
      })
    }
  }

  spots
}

const short_list = 5

// The children say what to expect while the list is empty.
view SpotList(title: Str, spots: List<Spot>, children: view(), ...div) {
  var shows_all = false

  <div ...>
    <h2>{title}</h2>
    if spots.is_empty() { <p class="muted">children()</p> }
    <ul class="list spots">
      for rank, spot in spots if @shows_all or rank < short_list key (spot.verse, spot.position) {
        <li>
          <div>"Verse {spot.verse}"<small>{describe(spot.score)}</small></div>
          <bdi class="word shade-{spot.score.shade()}" class.cleared={spot.score.has_cleared()}>
            {spot.text}
          </bdi>
        </li>
      }
    </ul>
    if spots.size > short_list and not @shows_all {
      <button class="link" on.click={@shows_all = true}>"Show all {spots.size}"</button>
    }
  </div>
}

fn describe(score: ScoredWord) -> Text {
  if score.has_cleared() and score.last_wrong is some(last) {
    times = score.times_ever_wrong.with_noun("time", "times")
    return "Missed {times}, last on {locale.moment_date(last, :month_and_day)}"
  }

  slipped = Kind.all.filter(kind => score.slips(kind) > 0)
  slipped.map(kind => "{kind.label} {score.slips(kind)} of {score.verdicts(kind).size}").join(" · ")
}
