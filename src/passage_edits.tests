// Draws edits of a passage whose words all differ, and follows each word through them.
import server/scenarios
import ./account { joined }
import ./family
import ./main { play }
import ./progress

// The numbers count round the verses, or a verse's words.
data Place { verse: u8, word: u8 }

type Step =
  | respell(Place)
  | swap_words(Place, Place)
  | drop_and_add(Place, at: u8)
  | swap_verses(u8, u8)
  | add_verse(at: u8)

data Attempt { marked: Place, first: Step, second: Step? }
type Attempts = List<Attempt> where 10 <= it.size <= 20

test "no edit parts a word from its mark, and respelling is never refused" (attempts: Attempts)
    with scenarios {
  set_time_limit(2m)
  play(() => {
    tova = joined("Tova")
    for attempt in attempts {
      id = family.start_reading(tova)
      var verses = family.six_verses.lines().map(line => line.split(' ').list().map(it => Text(it)))
      (verse, word) = attempt.marked.within(verses)
      marked = copy verses[verse][word]
      family.report(tova, id, family.heard("{verse + 1}", said: marked))

      steps = [attempt.first, attempt.second].filter_map(it => it)
      for count, step in steps { step.apply(edit verses, new_word: "new{count}") }
      typed = verses.map(words => words.join(" ")).join("\n")
      _ = tova.send(family.rewriting(tova, id, typed)) catch refusal {
        expect refusal.message.contains("has been reported on")
        expect steps.any(step => step is not :respell(_))
        continue
      }

      // If the marked word is still there as it was spelled, then the mark is still on it.
      for scored in tova.send(Server.progress.of(id)).verses {
        if scored.verse.words.find(marked) is some(at) { expect scored.words[at].shade() == 1 }
      }
    }
  })
}

fn Place.within(self, verses: [List<Text>]) -> (Int, Int) {
  verse = Int(@verse) % verses.size
  (verse, Int(@word) % verses[verse].size)
}

fn Step.apply(self, edit verses: List<List<Text>>, new_word: Str) {
  match self {
    :respell(place) => {
      (verse, word) = place.within(verses)
      verses[verse][word] += "h"
    }
    :swap_words(first, second) => {
      ((a, i), (b, j)) = (first.within(verses), second.within(verses))
      held = copy verses[a][i]
      verses[a][i] = copy verses[b][j]
      verses[b][j] = held
    }
    :drop_and_add(place, at) => {
      (verse, word) = place.within(verses)
      _ = verses[verse].remove(word)
      verses[verse].insert(Int(at) % (verses[verse].size + 1), new_word)
    }
    :swap_verses(a, b) => verses.swap(Int(a) % verses.size, Int(b) % verses.size)
    :add_verse(at) => verses.insert(Int(at) % (verses.size + 1), ["{new_word}a", "{new_word}b"])
  }
}
