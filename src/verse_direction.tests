// Which way a verse's words run, on each screen that shows them.
import test_tabs { BrowserTab, css }
import server/scenarios
import ./family { Family, gather, heard, newest_report_id }
import ./main { play }

with scenarios, test_tabs

// The practice screen has its verses twice, and the second time they're as in the scroll.
const first_passage = ".passage:not(.practice + .practice *)"

// The preview, the passage, both report forms, a report, the progress and the practice screen.
fn screens_with(passage: Str, verses: Str, check: fn(BrowserTab)) {
  Family { id, tova, .. } = gather(passage)
  family.report(tova, id, heard(verses, said: "a1"))
  report = "/reports/{newest_report_id(tova, id)}"
  tab = tova.open_tab("/readings/{id}")
  for path in [
    "/settings/passage",
    "",
    "/listen",
    "{report}/correct",
    "{report}",
    "/progress",
    "/progress/practice",
  ] {
    tab.visit("/readings/{id}{path}")
    check(tab)
  }
}

// The words that a selector matches, as they're laid out on their line.
fn from_the_left(tab: BrowserTab, selector: Str) -> Text {
  (words, boxes) = (tab.texts(css(selector)), tab.bounding_boxes(css(selector)))
  List.filled_by(words.size, i => i).sorted_by(i => boxes[i].x).map(i => copy words[i]).join("|")
}

test "a verse runs from right to left just when most of its words are in Hebrew letters" {
  set_time_limit(3m)
  play(() => {
    (verse, expected) = each(
      ("Vayomer Elohim yehi or׃", Text("Vayomer|Elohim|yehi|or׃")),
      ("Vechoshech al־penei tehom", "Vechoshech|al־|penei|tehom"),
      ("Vayedaber יהוה el Moshe lemor", "Vayedaber|יהוה|el|Moshe|lemor"),
      ("Vayomer יהוה", "Vayomer|יהוה"),
      ("Vayomer יהוה אלהים el haadam", "Vayomer|יהוה|אלהים|el|haadam"),
      ("וידבר Adonai אל משה לאמר", ["וידבר", "Adonai", "אל", "משה", "לאמר"].reversed().join("|")),
    )

    screens_with(verse, "1", tab => {
      expect from_the_left(tab, "{first_passage} .word") == expected
    })
  })
}

table Word    | text: Str          | has_hebrew_letter: Bool {
  latin       | "yehi"             | false
  cyrillic    | "свет"             | false
  with_vowel  | "o\u{5b8}r"        | false
  with_trope  | "o\u{591}r"        | false
  with_maqaf  | "al\u{5be}"        | false
  with_paseq  | "or \u{5c0}"       | false
  with_geresh | "or\u{5f3}"        | false
  with_nun    | "or\u{5c6}"        | false
  hebrew      | "אור"              | true
  pointed     | "וַיֹּ֥אמֶר"            | true
  one_letter  | "laה"              | true
  from_a_pdf  | "\u{fb31}\u{fb4b}" | true
}

data Drawn { first: Word, rest: [Word?; 5], has_sof_pasuq: Bool }

test "each verse has its own direction, which only its words' letters decide" (drawn: [Drawn; 3]) {
  set_time_limit(3m)
  play(() => {
    var passage = "", expected = List<Text?>()
    for verse in drawn {
      words = [verse.first] + verse.rest.filter_map(it => it)
      passage += words.map(word => Text(word.text)).join(" ")
      passage += if verse.has_sof_pasuq { "׃\n" } else { "\n" }
      is_mostly_hebrew = words.count(word => word.has_hebrew_letter)
        > words.count(word => not word.has_hebrew_letter)
      expected.push(if is_mostly_hebrew { "rtl" } else { "ltr" })
    }

    screens_with(passage, "123", tab => {
      shown =
        [1, 2, 3].map(n => tab.attribute(css("{first_passage} .verse:nth-of-type({n})"), "dir"))
      expect shown == expected and tab.count(css(".verse [dir]")) == 0
    })
  })
}
