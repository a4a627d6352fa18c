// Who may see and do what. Queries and mutations get their rows from these functions, and don't
// test the user themselves.
import calls
import server/backend { User }
import server/private_rows { Private }
import ./change_rules
import ./rows { Reading, Report, Seat }
import ./state { Role, State }

pub type Action = open | manage | report | see_progress | manage_run_throughs | leave

// Gives the reason that someone may not, or none if they may. The first row that matches wins.
table refusal(action: Action, role: Role) -> Str? {
  :open                | _         => none
  :manage              | :tutor    => none
  :manage              | _         => "Only the tutor can do that."
  :report              | :student  => "Reports come from the people who hear you."
  :report              | _         => none
  :see_progress        | :listener => "Only the student and the tutor can see that."
  :see_progress        | _         => none
  :manage_run_throughs | :listener => "Only the student and the tutor can start or delete a run-through."
  :manage_run_throughs | _         => none
  :leave               | :tutor    => "A tutor can't leave a reading, but can delete it."
  :leave               | _         => none
}

// Someone who is part of a reading. Only `viewer_for` makes one, so an export can't skip the check.
pub check Viewer {
  user_id: Text,
  pub readonly role: Role,
  pub readonly reading_id: Text,
  pub readonly reading: Reading,
}

// A stranger gets the same answer whether or not the reading exists.
pub fn viewer_for(db: State, user: User, reading_id: Str, action: Action) -> Viewer {
  claim if succeeds {
    result.user_id == user.id
      and result.reading_id == reading_id
      and db.readings.row(reading_id) == result.reading
  }

  claim if succeeds { db.role_of(reading_id, user.id) == result.role }
  claim if succeeds and action is :see_progress { result.role is not :listener }

  // Just these people are let in, so refusing everyone wouldn't do.
  claim succeeds
    == (db.readings.has(reading_id)
      and db.role_of(reading_id, user.id) is some(role)
      and match action {
        :open => true
        :manage => role is :tutor
        :report => role is :tutor | :listener
        :see_progress | :manage_run_throughs => role is :tutor | :student
        :leave => role is :student | :listener
      })

  reading = db.readings.get(reading_id) else fail calls.not_found(no_such_reading)
  role = db.role_of(reading_id, user.id) else fail calls.not_found(no_such_reading)
  if refusal(action, role) is some(reason) { fail calls.forbidden(reason) }
  Viewer { user_id: user.id, role, reading_id, reading }
}

const no_such_reading = "That reading has been deleted, or you aren't part of it."

// The page offers only these, so it never has to test a role.
pub fn Viewer.allowed(self) -> List<Action> {
  Action.all.filter(action => refusal(action, @role) is none)
}

pub fn own_reading_ids(db: State, user: User) -> List<Text> {
  tutored = db.readings.all_with_key(it => it.tutor, user.id).keys()
  joined = db.members.all_with_key(it => it.user, user.id).keys().map(key => key.0)
  tutored + joined
}

// The invitations to the user's own address, by their keys.
pub fn own_invitations(db: State, user: User) -> List<((Text, Text), Seat)> {
  db.invitations.all_with_key(it => it.email, db.email_of(user.id)).to_list()
}

pub fn own_invitation(db: State, user: User, reading_id: Str) -> Seat {
  db.invitations.get((reading_id, db.email_of(user.id)))
    else fail calls.not_found("That invitation has been withdrawn, or already answered.")
}

// ## Reports

pub data FiledReport { id: Text, author_id: Text, report: Report }

pub spec fn FiledReport.is_saved_in(self, db: State, reading_id: Str) -> Bool {
  db.reports.row((reading_id, @id)) == Private(@author_id, @report)
}

// Ids are in the order that reports were made, which settles a tie. No report comes twice.
pub spec fn are_in_order(filed: [FiledReport]) -> Bool {
  every j, later in filed {
    every i in 0..j {
      earlier = filed[i]
      earlier.report.heard_at < later.report.heard_at
        or (earlier.report.heard_at == later.report.heard_at and earlier.id < later.id)
    }
  }
}

// A listener may see their own reports and no others. The student and the tutor may see all.
spec fn Viewer.may_see(self, db: State, id: Str) -> Bool {
  db.reports.row((@reading_id, id)) is some(row)
    and (row.owner == @user_id or @role is :tutor | :student)
}

// This is the only way for an export to look inside a report, as main.stet claims.
pub fn open_report(db: State, viewer: Viewer, id: Str) -> FiledReport? {
  claim (result is not none) == viewer.may_see(db, id)
  claim if result is some(filed) { filed.id == id and filed.is_saved_in(db, viewer.reading_id) }

  stored = try db.reports.get((viewer.reading_id, id))
  reader =
    private_rows.read_as(if viewer.role is :listener { viewer.user_id } else { stored.owner })
  FiledReport { id, author_id: stored.owner, report: try stored.read(reader) }
}

// All that the viewer may see, in the order that they were heard.
pub fn reports(db: State, viewer: Viewer) -> List<FiledReport> {
  claim every filed in result {
    viewer.may_see(db, filed.id) and filed.is_saved_in(db, viewer.reading_id)
  }

  claim every id: Text {
    if viewer.may_see(db, id) {
      any filed in result { filed.id == id }
    }
  }

  claim are_in_order(result)

  keys = db.reports.all().under(viewer.reading_id).keys()
  prove every j in 0..keys.size {
    every i in 0..j { keys[i] < keys[j] }
  }

  prove every j in 0..keys.size {
    every i in 0..j { keys[i].1 < keys[j].1 }
  }

  in_order_heard(keys.filter_map(key => open_report(db, viewer, key.1)))
}

fn in_order_heard(by_id: [FiledReport]) -> List<FiledReport> {
  proved require every j in 0..by_id.size {
    every i in 0..j { by_id[i].id < by_id[j].id }
  }

  claim is_permutation(result, by_id) and are_in_order(result)

  by_id.sorted_by(filed => filed.report.heard_at)
}

// Gives the id of the user's own report in a run-through.
pub fn own_report_in(db: State, user: User, run_through_id: Str) -> Text? {
  (key, _) = try db.reports.find(it => it.author_in_run_through, (user.id, run_through_id))
  key.1
}

pub type ReportAction = read | correct | delete

table report_rules(action: ReportAction, role: Role, is_author: Bool) -> Str? {
  :read    | _        | _     => none
  :correct | _        | false => "Only its author can change a report."
  :correct | :student | true  => "Reports come from the people who hear you."
  :correct | _        | true  => none
  :delete  | :tutor   | _     => none
  :delete  | _        | true  => none
  :delete  | _        | false => "Only its author or the tutor can delete a report."
}

pub fn Viewer.report_refusal(self, filed: FiledReport, action: ReportAction) -> Str? {
  report_rules(action, @role, is_author: filed.author_id == @user_id)
}

// To a listener, someone else's report is the same as one that doesn't exist.
pub fn report(db: State, viewer: Viewer, id: Str, action: ReportAction) -> FiledReport {
  filed = open_report(db, viewer, id)
    else fail calls.not_found("That report has been deleted, or isn't yours.")
  if viewer.report_refusal(filed, action) is some(reason) { fail calls.forbidden(reason) }
  filed
}

// ## Run-throughs

// Gives the reason that the viewer may not delete one, or none if they may.
pub fn Viewer.run_through_refusal(self, has_reports: Bool) -> Str? {
  if @role is :student and has_reports {
    return "Only the tutor can delete a run-through that has reports."
  }

  refusal(:manage_run_throughs, @role)
}

pub fn check_may_delete_run_through(db: State, viewer: Viewer, id: Str) {
  claim if succeeds and viewer.role is :student {
    change_rules.is_unreported(db, viewer.reading_id, id)
  }

  all = reports(db, viewer)
  prove every report_id: Text {
    if viewer.role is :student and db.reports.row((viewer.reading_id, report_id)) is some(stored) {
      any it in all {
        it.id == report_id and stored == Private(it.author_id, it.report)
      }
    }
  }

  has_reports = all.any(filed => filed.report.run_through_id == id)
  if viewer.run_through_refusal(has_reports) is some(reason) { fail calls.forbidden(reason) }
}
