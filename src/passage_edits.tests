// Edits of a passage that has been reported on, and what becomes of its marks.
import server/scenarios { TestClient }
import ./account { joined }
import ./family { Family, gather, heard }
import ./main { play }
import ./progress

// Each word of the passage, with its shade.
fn shades(tutor: TestClient, id: Str) -> List<(Text, Int)> {
  tutor.send(Server.progress.of(id)).verses.flat_map(
    scored => List.filled_by(
      scored.words.size,
      i => (copy scored.verse.words[i], scored.words[i].shade()),
    )
  )
}

fn shaded_places(tutor: TestClient, id: Str) -> Text {
  shades(tutor, id).map(((_, shade)) => "{shade}").join("")
}

test "a move is refused, whatever signs, vowels or capitals change with it" with scenarios {
  play(() => {
    (before, after) = each(
      ("ויאמר אלהים אור יהי׃", "ויאמר אלהים יהי אור׃"),
      ("וחשך פני־על תהום׃", "וחשך על־פני תהום׃"),
      ("Vayomer Elohim or yehi.", "Vayomer Elohim yehi or."),
      ("Elohim vayomer yehi or", "Vayomer elohim yehi or"),
      ("ויאמר אלהים אור יהי", "וַיֹּאמֶר אֱלֹהִים יְהִי אוֹר"),
      ("vayomer Elohim haʼaretz tohu", "vayomer Elohim tōhū ha'aretz"),
      ("merachefet al-penei kol haaretz", "merachefet al penei kol-haaretz"),
      ("merachefet al penei kol-haaretz", "merachefet al-penei kol haaretz"),

      // These two words have the same letters, so only their vowels show that they've moved.
      ("ויאמר אלהים אֶל אַל", "ויאמר אלהים אַל אֶל"),
    )

    Family { id, tova, ruth, .. } = gather(before)
    family.report(ruth, id, heard("1", said: "a3"))
    was = shades(tova, id)
    expect tova.send(family.rewriting(tova, id, after)) fails e
      and e.message.contains("its words can't move")
    expect shades(tova, id) == was and shaded_places(tova, id) == "0010"
  })
}

test "a word that's respelled in its place keeps its mark" with scenarios {
  play(() => {
    (before, after) = each(
      ("ויאמר אלהים יהי אור", "וַיֹּאמֶר אֱלֹהִים יְהִי אוֹר׃"),
      ("Vayomer Elohim yehi or", "Vayomer Elohim, yehi or."),
      ("וחשך על פני תהום", "וחשך על־פני תהום׃"),
      ("את השמים את הארץ", "את השמים ואת הארץ"),
      ("Vayomer Elohim yehi or", "ויאמר אלהים יהי אור׃"),
      ("et ha-shamayim veet haaretz", "et hashamayim ve-et ha-aretz"),
    )

    Family { id, tova, ruth, .. } = gather(before)
    family.report(ruth, id, heard("1", said: "a3"))
    expect tova.send(family.rewriting(tova, id, after)).passage == "1 {after}"
    expect shaded_places(tova, id) == "0010"
  })
}

// ## Drawn edits

// The numbers count round the verses, or a verse's words.
data Place { verse: u8, word: u8 }

type Step =
  | respell(Place)
  | swap_words(Place, Place)
  | drop_and_add(Place, at: u8)
  | swap_verses(u8, u8)
  | add_verse(at: u8)

data Attempt { marked: Place, first: Step, second: Step? }
type Attempts = List<Attempt> where 10 <= it.size <= 20

test "no edit parts a word from its mark, and respelling is never refused" (attempts: Attempts)
    with scenarios {
  set_time_limit(2m)
  play(() => {
    tova = joined("Tova")
    for attempt in attempts {
      id = family.start_reading(tova)
      var verses = family.six_verses.lines().map(line => line.split(' ').list().map(it => Text(it)))
      (verse, word) = attempt.marked.within(verses)
      marked = copy verses[verse][word]
      family.report(tova, id, family.heard("{verse + 1}", said: marked))

      steps = [attempt.first, attempt.second].filter_map(it => it)
      for count, step in steps { step.apply(edit verses, new_word: "new{count}") }
      typed = verses.map(words => words.join(" ")).join("\n")
      _ = tova.send(family.rewriting(tova, id, typed)) catch refusal {
        expect refusal.message.contains("has been reported on")
        expect steps.any(step => step is not :respell(_))
        continue
      }

      // If the marked word is still there as it was spelled, then the mark is still on it.
      for scored in tova.send(Server.progress.of(id)).verses {
        if scored.verse.words.find(marked) is some(at) { expect scored.words[at].shade() == 1 }
      }
    }
  })
}

fn Place.within(self, verses: [List<Text>]) -> (Int, Int) {
  verse = Int(@verse) % verses.size
  (verse, Int(@word) % verses[verse].size)
}

fn Step.apply(self, edit verses: List<List<Text>>, new_word: Str) {
  match self {
    :respell(place) => {
      (verse, word) = place.within(verses)
      verses[verse][word] += "h"
    }
    :swap_words(first, second) => {
      ((a, i), (b, j)) = (first.within(verses), second.within(verses))
      held = copy verses[a][i]
      verses[a][i] = copy verses[b][j]
      verses[b][j] = held
    }
    :drop_and_add(place, at) => {
      (verse, word) = place.within(verses)
      _ = verses[verse].remove(word)
      verses[verse].insert(Int(at) % (verses[verse].size + 1), new_word)
    }
    :swap_verses(a, b) => verses.swap(Int(a) % verses.size, Int(b) % verses.size)
    :add_verse(at) => verses.insert(Int(at) % (verses.size + 1), ["{new_word}a", "{new_word}b"])
  }
}
