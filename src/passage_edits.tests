// Edits of a passage that has been reported on, and what becomes of its marks.
import test_tabs { css }
import server/scenarios { TestClient }
import ../share/marks { Marks, Slip }
import ./account { joined }
import ./family { Family, gather, heard, report }
import ./main { play }
import ./progress

test "a word has moved only if it has left its place and turned up in a new one" {
  before = passage.parse("a b a\nc d")
  expect with_moved_words(before, passage.parse("b a a\nc d")) == ["1"]
  expect with_moved_words(before, passage.parse("a d a\nc b")) == ["1", "2"]

  // These respell a word to match another, respell one of a pair, and add a refrain.
  kept = each("a a a\nc d", "x b a\nc d", "a b a\nc d\na b a", "2 c d\n1 a b a")
  expect with_moved_words(before, passage.parse(kept)).is_empty()
}

// Each word of the passage, with its shade.
fn shades(tutor: TestClient, id: Str) -> List<(Text, Int)> {
  tutor.send(Server.progress.of(id)).verses.flat_map(
    scored => List.filled_by(
      scored.words.size,
      i => (copy scored.verse.words[i], scored.words[i].shade()),
    )
  )
}

fn shaded_places(tutor: TestClient, id: Str) -> Text {
  shades(tutor, id).map(((_, shade)) => "{shade}").join("")
}

test "the tutor corrects the passage, and marks stay on their words" with scenarios, test_tabs {
  play(() => {
    Family { id, tova, ruth, .. } = gather()
    report(ruth, id, heard("2", said: "b2"))
    tab = tova.open_tab("/readings/{id}/settings")
    tab.click("Edit the reading")
    tab.type("Text of the passage", "2 extra b1 b2")
    tab.click("Save changes")
    expect tab.is_visible(
      "Verse 2 has been reported on, so it has to keep its number and its 2 words."
    )
    tab.type("Text of the passage", "2 b1 respelled\nnew verse")
    tab.click("Save changes")
    tab.click("Progress")
    expect tab.texts(css(".words .shade-1")) == ["respelled"]
      and tab.is_visible("Practice verses 2–3")
  })
}

test "an edit that would leave a mark on another word is refused" with scenarios {
  play(() => {
    Family { id, tova, ruth, .. } = gather()
    report(ruth, id, heard("123", said: "a2 b1"))
    moved = each("a2 a3 a4\nb1 b2\nc1 c2", "a1 a2 a3\nc1 c2\nb1 b2")
    expect tova.send(family.rewriting(tova, id, moved)) fails e
      and e.message.contains("has been reported on")
  })
}

test "a move is refused, whatever signs, vowels or capitals change with it" with scenarios {
  play(() => {
    (before, after) = each(
      ("ויאמר אלהים אור יהי׃", "ויאמר אלהים יהי אור׃"),
      ("וחשך פני־על תהום׃", "וחשך על־פני תהום׃"),
      ("Vayomer Elohim or yehi.", "Vayomer Elohim yehi or."),
      ("Elohim vayomer yehi or", "Vayomer elohim yehi or"),
      ("ויאמר אלהים אור יהי", "וַיֹּאמֶר אֱלֹהִים יְהִי אוֹר"),
      ("vayomer Elohim haʼaretz tohu", "vayomer Elohim tōhū ha'aretz"),
      ("merachefet al-penei kol haaretz", "merachefet al penei kol-haaretz"),
      ("merachefet al penei kol-haaretz", "merachefet al-penei kol haaretz"),

      // These two words have the same letters, so only their vowels show that they've moved.
      ("ויאמר אלהים אֶל אַל", "ויאמר אלהים אַל אֶל"),
    )

    Family { id, tova, ruth, .. } = gather(before)
    report(ruth, id, heard("1", said: "a3"))
    was = shades(tova, id)
    expect tova.send(family.rewriting(tova, id, after)) fails e
      and e.message.contains("its words can't move")
    expect shades(tova, id) == was and shaded_places(tova, id) == "0010"
  })
}

test "a word that's respelled in its place keeps its mark" with scenarios {
  play(() => {
    (before, after) = each(
      ("ויאמר אלהים יהי אור", "וַיֹּאמֶר אֱלֹהִים יְהִי אוֹר׃"),
      ("Vayomer Elohim yehi or", "Vayomer Elohim, yehi or."),
      ("וחשך על פני תהום", "וחשך על־פני תהום׃"),
      ("את השמים את הארץ", "את השמים ואת הארץ"),
      ("Vayomer Elohim yehi or", "ויאמר אלהים יהי אור׃"),
      ("et ha-shamayim veet haaretz", "et hashamayim ve-et ha-aretz"),
    )

    Family { id, tova, ruth, .. } = gather(before)
    report(ruth, id, heard("1", said: "a3"))
    expect tova.send(family.rewriting(tova, id, after)).passage == "1 {after}"
    expect shaded_places(tova, id) == "0010"
  })
}

test "a respelling that looks like a move is refused, and is accepted in two saves" with scenarios {
  play(() => {
    Family { id, tova, ruth, .. } = gather("et hashamayim et haaretz")
    report(ruth, id, heard("1", said: "a3"))
    respelled = "et hashamayim veet haaretz"
    extended = "{respelled}\nEt haor"
    expect tova.send(family.rewriting(tova, id, extended)) fails e
      and e.message.ends_with("If you're only respelling them, save one at a time.")
    _ = tova.send(family.rewriting(tova, id, respelled))
    _ = tova.send(family.rewriting(tova, id, extended))
    expect shades(tova, id)[2] == ("veet", 1) and shaded_places(tova, id) == "001000"
  })
}

// ## Drawn edits

// The numbers count round the verses, or a verse's words.
data WordAt { verse: u8, word: u8 }

type Step =
  | respell(WordAt)
  | swap_words(WordAt, WordAt)
  | drop_and_add(WordAt, at: u8)
  | swap_verses(u8, u8)
  | add_verse(at: u8)

data Attempt { marked: WordAt, first: Step, second: Step? }
type Attempts = List<Attempt> where 10 <= it.size <= 20

test "no edit parts a word from its mark, and respelling is never refused" (attempts: Attempts)
    with scenarios {
  set_time_limit(2m)
  play(() => {
    tova = joined("Tova")
    for attempt in attempts {
      attempt.check(tova, family.six_verses, before: Printing {}, after: Printing {})
    }
  })
}

// How a word is printed. None of this changes its letters.
type Look = bare | capital | pointed | trope | bracketed | comma | period | paseq
data Printing { looks: [Look; 5] = [:bare; 5], has_sof_pasuq: Bool = false }
data Reprint { attempt: Attempt, is_hebrew: Bool, before: Printing, after: Printing }
type Reprints = List<Reprint> where 10 <= it.size <= 20

const in_hebrew = "ברא אלהים את\nהשמים והארץ\nהיתה תהו\nובהו וחשך\nעל פני\nתהום ורוח"

const in_latin =
  "bara elohim et\nhashamayim vehaaretz\nhayetah tohu\nvavohu vechoshech\nal penei\ntehom veruach"

test "that holds however the words are printed, before and after" (reprints: Reprints)
    with scenarios {
  set_time_limit(2m)
  play(() => {
    tova = joined("Tova")
    for Reprint { attempt, is_hebrew, before, after } in reprints {
      attempt.check(tova, if is_hebrew { in_hebrew } else { in_latin }, before, after)
    }
  })
}

// Follows the marked word through the edit. The words in `bare` all differ.
fn Attempt.check(self, tova: TestClient, bare: Str, before: Printing, after: Printing) {
  var verses = bare.lines().map(line => line.split(' ').list().map(it => Text(it)))
  id = family.start_reading(tova, passage: before.of(verses))
  (verse, word) = @marked.within(verses)
  marked = copy verses[verse][word]
  report(tova, id, one_mark(verse, word))

  steps = [@first, @second].filter_map(it => it)
  for count, step in steps { step.apply(edit verses, new_word: "new{count}") }
  _ = tova.send(family.rewriting(tova, id, after.of(verses))) catch refusal {
    expect refusal.message.contains("has been reported on")
    expect steps.any(step => step is not :respell(_))
    return
  }

  // If the marked word is still there with the same letters, then the mark is still on it.
  for i, scored in tova.send(Server.progress.of(id)).verses {
    if verses[i].find(marked) is some(at) { expect scored.words[at].shade() == 1 }
  }
}

fn one_mark(verse: Int, word: Int) -> Marks {
  number = "{verse + 1}"
  Marks { verses: [copy number], slips: [Slip { verse: number, word, kind: :pronunciation }] }
}

// The looks go round the places, so a word that moves gets another one.
fn Printing.of(self, verses: [List<Text>]) -> Text {
  var text = "", count = 0
  for words in verses {
    for word in words {
      text += "{@looks[count % @looks.size].on(word)} "
      count += 1
    }

    text += if @has_sof_pasuq { "׃\n" } else { "\n" }
  }

  text
}

fn Look.on(self, word: Str) -> Text {
  match self {
    :bare => word
    :capital => word.upper_ascii()
    :pointed =>
      word.replace("ה", "הָ").replace("ו", "\u{fb4b}").replace("a", "ā").replace("e", "e\u{301}")
    :trope => "{word}\u{591}"
    :bracketed => "[{word}]"
    :comma => "{word},"
    :period => "{word}."
    :paseq => "{word} \u{5c0}"
  }
}

// A hyphen leaves two words as one to mark, and the others part them.
type Joint = space | maqaf | hyphen
data Rejoining { joints: [Joint; 7], turn: u8, marked: u8 }
type Rejoinings = List<Rejoining> where 10 <= it.size <= 20

test "a mark stays on its word when an edit only changes which words are joined" (
  rejoinings: Rejoinings,
) with scenarios {
  set_time_limit(2m)
  play(() => {
    tova = joined("Tova")
    for Rejoining { joints, turn, marked } in rejoinings {
      id = family.start_reading(tova, passage: joined_by(joints))
      before = shades(tova, id)
      word = Int(marked) % before.size
      report(tova, id, one_mark(0, word))

      // Turning the joints round keeps the count of words.
      at = Int(turn) % joints.size
      _ = tova.send(
        family.rewriting(tova, id, joined_by(joints[at..] + joints[..at]))
      ) catch refusal {
        expect refusal.message.contains("its words can't move") and at > 0
        continue
      }

      (shaded, shade) = shades(tova, id)[word]
      expect shade == 1 and before[word].0.bytes.any(c => c is 'a'..='z' and shaded.has(c))
    }
  })
}

// Each word is a letter of its own, as in "a-b c".
fn joined_by(joints: [Joint]) -> Text {
  var text = "a"
  for i, joint in joints {
    text += match joint {
      :space => " "
      :maqaf => "־"
      :hyphen => "-"
    }

    text.push('b' + u8(i))
  }

  text
}

fn WordAt.within(self, verses: [List<Text>]) -> (Int, Int) {
  verse = Int(@verse) % verses.size
  (verse, Int(@word) % verses[verse].size)
}

fn Step.apply(self, edit verses: List<List<Text>>, new_word: Str) {
  match self {
    :respell(place) => {
      (verse, word) = place.within(verses)
      verses[verse][word] += "h"
    }
    :swap_words(first, second) => {
      ((a, i), (b, j)) = (first.within(verses), second.within(verses))
      held = copy verses[a][i]
      verses[a][i] = copy verses[b][j]
      verses[b][j] = held
    }
    :drop_and_add(place, at) => {
      (verse, word) = place.within(verses)
      _ = verses[verse].remove(word)
      verses[verse].insert(Int(at) % (verses[verse].size + 1), new_word)
    }
    :swap_verses(a, b) => verses.swap(Int(a) % verses.size, Int(b) % verses.size)
    :add_verse(at) => verses.insert(Int(at) % (verses.size + 1), ["{new_word}a", "{new_word}b"])
  }
}
