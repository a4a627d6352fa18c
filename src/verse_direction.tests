// Which way a verse's words run, on each screen that shows them.
import test_tabs { BrowserTab, css }
import server/scenarios
import ./family { Family, gather, heard, newest_report_id }
import ./main { play }

with scenarios, test_tabs

// The preview, the passage, both report forms, a report, the progress and the practice screen.
fn screens_with(passage: Str, check: fn(BrowserTab)) {
  Family { id, tova, .. } = gather(passage)
  family.report(tova, id, heard("1", said: "a1"))
  report = "/reports/{newest_report_id(tova, id)}"
  tab = tova.open_tab("/readings/{id}")
  for path in [
    "/settings/passage",
    "",
    "/listen",
    "{report}/correct",
    "{report}",
    "/progress",
    "/progress/practice",
  ] {
    tab.visit("/readings/{id}{path}")
    check(tab)
  }
}

// The words that a selector matches, as they're laid out on their line.
fn from_the_left(tab: BrowserTab, selector: Str) -> Text {
  (words, boxes) = (tab.texts(css(selector)), tab.bounding_boxes(css(selector)))
  List.filled_by(words.size, i => i).sorted_by(i => boxes[i].x).map(i => copy words[i]).join("|")
}

test "a verse runs from right to left just when most of its words are in Hebrew letters" {
  set_time_limit(3m)
  play(() => {
    (verse, expected) = each(
      ("Vayomer Elohim yehi or׃", Text("Vayomer|Elohim|yehi|or׃")),
      ("Vechoshech al־penei tehom", "Vechoshech|al־|penei|tehom"),
      ("Vayedaber יהוה el Moshe lemor", "Vayedaber|יהוה|el|Moshe|lemor"),
      ("Vayomer יהוה", "Vayomer|יהוה"),
      ("Vayomer יהוה אלהים el haadam", "Vayomer|יהוה|אלהים|el|haadam"),
      ("וידבר Adonai אל משה לאמר", ["וידבר", "Adonai", "אל", "משה", "לאמר"].reversed().join("|")),
    )

    screens_with(verse, tab => {
      // The practice screen has the verse twice, and the second is as in the scroll.
      expect from_the_left(tab, ".passage:not(.practice + .practice *) .word") == expected
    })
  })
}
