// Who may see and do what. Queries and mutations get their rows from these functions, and don't
// test the user themselves.
import calls
import server/backend { User }
import server/private_rows { Private }
import ./rows { Reading, Report, Seat }
import ./state { Role, State }

pub type Action = open | manage | report | see_progress | leave

// Gives the reason that someone may not, or none if they may. The first row that matches wins.
table refusal(action: Action, role: Role) -> Str? {
  :open         | _         => none
  :manage       | :tutor    => none
  :manage       | _         => "Only the tutor can do that."
  :report       | :student  => "Reports come from the people who hear you."
  :report       | _         => none
  :see_progress | :listener => "Only the student and the tutor can see that."
  :see_progress | _         => none
  :leave        | :tutor    => "A tutor can't leave a reading, but can delete it."
  :leave        | _         => none
}

// Someone who is part of a reading. Only `viewer_for` makes one, so an export can't skip the check.
pub check Viewer {
  user_id: Text,
  pub readonly role: Role,
  pub readonly reading_id: Text,
  pub readonly reading: Reading,
}

// A stranger gets the same answer whether or not the reading exists.
pub fn viewer_for(db: State, user: User, reading_id: Str, action: Action) -> Viewer {
  claim if succeeds {
    result.user_id == user.id and result.reading_id == reading_id
  }

  claim if succeeds { db.role_of(reading_id, user.id) == result.role }
  claim if succeeds and action is :see_progress { result.role is not :listener }

  reading = db.readings.get(reading_id) else fail calls.not_found(no_such_reading)
  role = db.role_of(reading_id, user.id) else fail calls.not_found(no_such_reading)
  if refusal(action, role) is some(reason) { fail calls.forbidden(reason) }
  Viewer { user_id: user.id, role, reading_id, reading }
}

const no_such_reading = "That reading has been deleted, or you aren't part of it."

// The page offers only these, so it never has to test a role.
pub fn Viewer.allowed(self) -> List<Action> {
  Action.all.filter(action => refusal(action, @role) is none)
}

pub fn own_reading_ids(db: State, user: User) -> List<Text> {
  tutored = db.readings.all_with_key(it => it.tutor, user.id).keys()
  joined = db.members.all_with_key(it => it.user, user.id).keys().map(key => key.0)
  tutored + joined
}

// The invitations to the user's own address, by their keys.
pub fn own_invitations(db: State, user: User) -> List<((Text, Text), Seat)> {
  db.invitations.all_with_key(it => it.email, db.email_of(user.id)).to_list()
}

pub fn own_invitation(db: State, user: User, reading_id: Str) -> Seat {
  db.invitations.get((reading_id, db.email_of(user.id)))
    else fail calls.not_found("That invitation has been withdrawn, or already answered.")
}

// ## Reports

pub data FiledReport { id: Text, author_id: Text, report: Report }

// This is the only way for an export to look inside a report, as main.stet claims.
pub fn open_report(db: State, viewer: Viewer, id: Str) -> FiledReport? {
  // A listener is given their own reports and no others. The student and the tutor are given all.
  claim (result is not none)
    == (db.reports.get((viewer.reading_id, id)) is some(row)
      and (row.owner == viewer.user_id or viewer.role is :tutor | :student))

  stored = try db.reports.get((viewer.reading_id, id))
  reader =
    private_rows.read_as(if viewer.role is :listener { viewer.user_id } else { stored.owner })
  FiledReport { id, author_id: stored.owner, report: try stored.read(reader) }
}

// All that the viewer may see, in the order that they were heard. Ids are in the order that reports
// were made, which settles a tie.
pub fn reports(db: State, viewer: Viewer) -> List<FiledReport> {
  keys = db.reports.all().under(viewer.reading_id).keys()
  keys.filter_map(key => open_report(db, viewer, key.1)).sorted_by(filed => filed.report.heard_at)
}

pub type ReportAction = read | correct | delete

table report_rules(action: ReportAction, role: Role, is_author: Bool) -> Str? {
  :read    | _        | _     => none
  :correct | _        | false => "Only its author can change a report."
  :correct | :student | true  => "Reports come from the people who hear you."
  :correct | _        | true  => none
  :delete  | :tutor   | _     => none
  :delete  | _        | true  => none
  :delete  | _        | false => "Only its author or the tutor can delete a report."
}

pub fn Viewer.report_refusal(self, filed: FiledReport, action: ReportAction) -> Str? {
  report_rules(action, @role, is_author: filed.author_id == @user_id)
}

// To a listener, someone else's report is the same as one that doesn't exist.
pub fn report(db: State, viewer: Viewer, id: Str, action: ReportAction) -> FiledReport {
  filed = open_report(db, viewer, id)
    else fail calls.not_found("That report has been deleted, or isn't yours.")
  if viewer.report_refusal(filed, action) is some(reason) { fail calls.forbidden(reason) }
  filed
}
