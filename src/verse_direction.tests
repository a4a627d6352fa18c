// Which way a verse's words run, on each screen that shows them.
import test_tabs { BrowserTab, css }
import server/scenarios
import ./account { joined }
import ./family { Family, gather, heard, newest_report_id }
import ./main { play }
import ./report_form { correction_address, new_report_address }

with scenarios, test_tabs

// The practice screen has its verses twice, and the second time they're as in the scroll.
const first_passage = ".passage:not(.practice + .practice *)"

type Screen = preview | passage | new_report | correction | report | progress | practice

fn Screen.address(self, id: Str, report_id: Str) -> Text {
  match self {
    :preview => "/readings/{id}/settings/passage"
    :passage => "/readings/{id}"
    :new_report => new_report_address(id)
    :correction => correction_address(id, report_id)
    :report => "/readings/{id}/reports/{report_id}"
    :progress => "/readings/{id}/progress"
    :practice => "/readings/{id}/progress/practice"
  }
}

// The tutor reports on `verses` of the passage, and then opens each of the screens.
fn look_at(screens: [Screen], passage: Str, verses: Str, check: fn(BrowserTab)) {
  tova = joined("Tova")
  id = family.start_reading(tova, passage: passage)
  family.report(tova, id, heard(verses, said: "a1"))
  tab = tova.open_tab("/")
  for screen in screens {
    tab.visit(screen.address(id, newest_report_id(tova, id)))
    check(tab)
  }
}

// The words that a selector matches, as they're laid out on their line.
fn from_the_left(tab: BrowserTab, selector: Str) -> Text {
  (words, boxes) = (tab.texts(css(selector)), tab.bounding_boxes(css(selector)))
  List.filled_by(words.size, i => i).sorted_by(i => boxes[i].x).map(i => copy words[i]).join("|")
}

test "a verse runs from right to left just when most of its words are in Hebrew letters" {
  set_time_limit(3m)
  play(() => {
    (verse, expected) = each(
      ("Vayomer Elohim yehi or׃", Text("Vayomer|Elohim|yehi|or׃")),
      ("Vechoshech al־penei tehom", "Vechoshech|al־|penei|tehom"),
      ("Vayedaber יהוה el Moshe lemor", "Vayedaber|יהוה|el|Moshe|lemor"),
      ("Vayomer יהוה", "Vayomer|יהוה"),
      ("Vayomer יהוה אלהים el haadam", "Vayomer|יהוה|אלהים|el|haadam"),
      ("וידבר Adonai אל משה לאמר", ["וידבר", "Adonai", "אל", "משה", "לאמר"].reversed().join("|")),
    )

    look_at(Screen.all, verse, "1", tab => {
      expect from_the_left(tab, "{first_passage} .word") == expected
    })
  })
}

table Word    | text: Str          | has_hebrew_letter: Bool {
  latin       | "yehi"             | false
  cyrillic    | "свет"             | false
  with_vowel  | "o\u{5b8}r"        | false
  with_trope  | "o\u{591}r"        | false
  with_maqaf  | "al\u{5be}"        | false
  with_paseq  | "or \u{5c0}"       | false
  with_geresh | "or\u{5f3}"        | false
  with_nun    | "or\u{5c6}"        | false
  hebrew      | "אור"              | true
  pointed     | "וַיֹּ֥אמֶר"            | true
  one_letter  | "laה"              | true
  from_a_pdf  | "\u{fb31}\u{fb4b}" | true
}

data Drawn { first: Word, rest: [Word?; 5], has_sof_pasuq: Bool }

test "each verse has its own direction, which only its words' letters decide" (
  drawn: [Drawn; 3],
  screen: Screen,
) {
  set_time_limit(3m)
  play(() => {
    var passage = "", expected = List<Text?>()
    for verse in drawn {
      words = [verse.first] + verse.rest.filter_map(it => it)
      passage += words.map(word => Text(word.text)).join(" ")
      passage += if verse.has_sof_pasuq { "׃\n" } else { "\n" }
      is_mostly_hebrew = words.count(word => word.has_hebrew_letter)
        > words.count(word => not word.has_hebrew_letter)
      expected.push(if is_mostly_hebrew { "rtl" } else { "ltr" })
    }

    look_at([screen], passage, "123", tab => {
      shown =
        [1, 2, 3].map(n => tab.attribute(css("{first_passage} .verse:nth-of-type({n})"), "dir"))
      expect shown == expected and tab.count(css(".verse [dir]")) == 0
    })
  })
}

test "a transliteration that has some Hebrew can be shown as in the scroll, in the same direction" {
  play(() => {
    Family { id, maya, .. } = gather("Vayomer יְהוָה׃")
    tab = maya.open_tab("/readings/{id}")
    tab.click("As in the scroll, with no vowels or trope")
    expect tab.texts(css(".verse[dir=ltr] .word")) == ["Vayomer", "יהוה"]
  })
}
