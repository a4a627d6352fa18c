// The people and the passage that the scenes share.
import calls { Edit, ExportCall, Seen }
import email { Email }
import server/scenarios { TestClient }
import ../share/marks { Kind, Marks, Slip }
import ./account { joined }
import ./invitations
import ./people
import ./readings
import ./reports { Entry, Sheet }
import ./run_throughs
import ./rows { Details, Seat, Title }

// Each word says where it is, so b2 is the second word of verse 2.
pub const six_verses = "a1 a2 a3\nb1 b2\nc1 c2\nd1 d2\ne1 e2\nf1 f2"

pub const six_even_verses = "a1 a2 a3\nb1 b2 b3\nc1 c2 c3\nd1 d2 d3\ne1 e2 e3\nf1 f2 f3"

// Tova tutors Maya. Ruth and Ben listen, and Ben can't judge melody.
pub data Family { id: Text, tova: TestClient, maya: TestClient, ruth: TestClient, ben: TestClient }

pub fn gather(passage: Str = six_verses) -> Family {
  tova = joined("Tova")
  id = start_reading(tova, passage: passage)
  maya = bring_in(tova, id, "Maya", :student)
  ruth = bring_in(tova, id, "Ruth", :listener)
  ben = bring_in(tova, id, "Ben", :listener, judges_melody: false)
  Family { id, tova, maya, ruth, ben }
}

pub fn start_reading(tutor: TestClient, title: Title = "Noach", passage: Str = six_verses) -> Text {
  details = Details { student_name: "Maya", title, service_date: none }
  tutor.send(Server.readings.start(readings.Setup { details, passage }))
}

pub fn rewriting(tutor: TestClient, id: Str, passage: Str) -> ExportCall<readings.Setup> {
  saved = tutor.send(Server.readings.setup(id))
  Server.readings.update(id, Edit.of(saved, readings.Setup { ..saved, passage }))
}

pub fn address_of(name: Str) -> Email {
  Email.read("{name}@example.com") else panic("a test's names have no spaces")
}

pub fn invite(tutor: TestClient, id: Str, name: Str, seat: Seat) {
  tutor.send(Server.invitations.send(id, address_of(name), seat))
}

pub fn bring_in(
  tutor: TestClient,
  id: Str,
  name: Str,
  seat: Seat,
  judges_melody: Bool = true,
) -> TestClient {
  person = joined(name)
  invite(tutor, id, name, seat)
  accept(person, judges_melody)
  person
}

pub fn accept(invitee: TestClient, judges_melody: Bool) {
  invitation = Seen.of(invitee.send(Server.invitations.mine())[0])
  invitee.send(Server.invitations.accept(invitation, judges_melody))
}

pub fn id_of(tutor: TestClient, id: Str, name: Str) -> Text {
  everyone = tutor.send(Server.people.list(id)).members
  everyone.first_where(person => person.name == name)?.id else panic("they aren't in the reading")
}

// `heard("123", said: "a1 b2", sung: "a1")` is a hearing of verses 1 to 3, in which a1 and b2 were
// said wrong, and a1 was sung wrong too.
pub fn heard(verses: Str, said: Str = "", sung: Str = "") -> Marks {
  Marks {
    verses: verses.bytes.map(digit => "{Char(digit)}"),
    slips: slips_at(said, :pronunciation) + slips_at(sung, :melody),
  }
}

fn slips_at(words: Str, kind: Kind) -> List<Slip> {
  words.words()
    .list()
    .map(word => Slip { verse: "{word[0] - 'a' + 1}", word: Int(word[1]) - Int('1'), kind })
}

fn sheet_of(listener: TestClient, id: Str, entry: Entry) -> Sheet {
  Sheet { entry, marked_on: listener.send(Server.readings.one(id)).basis }
}

pub fn reporting(listener: TestClient, id: Str, entry: Entry) -> ExportCall<()> {
  Server.reports.add(id, sheet_of(listener, id, entry))
}

pub fn report(listener: TestClient, id: Str, marked: Marks, note: Str = "") {
  listener.send(reporting(listener, id, Entry { marks: marked, note }))
}

pub fn correcting(author: TestClient, id: Str, report_id: Str, entry: Entry) -> ExportCall<Sheet> {
  saved = Sheet { entry: author.send(Server.reports.one(id, report_id)).entry }
  Server.reports.correct(id, report_id, Edit.of(saved, sheet_of(author, id, entry)))
}

pub fn deleting(person: TestClient, id: Str, report_id: Str) -> ExportCall<()> {
  saved = person.send(Server.reports.one(id, report_id)).entry
  Server.reports.delete(id, report_id, Seen.of(saved))
}

pub fn newest_report_id(person: TestClient, id: Str) -> Text {
  person.send(Server.reports.list(id))[0].id
}

pub fn newest_entry(person: TestClient, id: Str) -> Entry {
  person.send(Server.reports.one(id, newest_report_id(person, id))).entry
}

pub fn newest_marks(person: TestClient, id: Str) -> Marks { newest_entry(person, id).marks }

// `run_through(maya, id, "1-3")` starts one of verses 1 to 3, and gives its id.
pub fn run_through(starter: TestClient, id: Str, verses: Str, at: Moment? = none) -> Text {
  (first, some(last)) = verses.cut('-') else panic("a test names the first and the last verse")
  starter.send(Server.run_throughs.start(id, first, last, at))
}

pub fn report_on(listener: TestClient, id: Str, run_through_id: Str, marked: Marks) {
  entry = Entry { marks: marked, occasion: :run_through(run_through_id) }
  listener.send(reporting(listener, id, entry))
}

pub fn report_separately(listener: TestClient, id: Str, marked: Marks) {
  listener.send(reporting(listener, id, Entry { marks: marked, occasion: :separate }))
}
