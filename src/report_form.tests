// How the scenes open the report form, and read it back.
import test_tabs { BrowserTab, css }
import server/scenarios { TestClient }
import ../share/marks { Marks }
import ./family { newest_report_id }

pub fn new_report_address(id: Str) -> Text { "/readings/{id}/listen" }

pub fn correction_address(id: Str, report_id: Str) -> Text {
  "/readings/{id}/reports/{report_id}/correct"
}

pub fn open_new_report(person: TestClient, id: Str) -> BrowserTab {
  person.open_tab(new_report_address(id))
}

// Opens their newest report.
pub fn open_correction(author: TestClient, id: Str) -> BrowserTab {
  author.open_tab(correction_address(id, newest_report_id(author, id)))
}

// This is for a scene that holds in both forms.
pub type Form = new_report | correction

// For a correction, they first report `saved` as a separate hearing.
pub fn Form.open(self, person: TestClient, id: Str, saved: Marks) -> BrowserTab {
  if self is :new_report { return open_new_report(person, id) }
  family.report_separately(person, id, saved)
  open_correction(person, id)
}

// The ticked verses as `heard` takes them, so "125" is verses 1, 2 and 5.
pub fn ticked(tab: BrowserTab) -> Text {
  tab.texts(css(".verse:not(.unheard) .verse-margin")).join("")
}
