// What the server saves, and the rules that it follows. Rows are held in memory, and each change is
// synced to a log on disk before the reply is sent.
import server/members
import server/private_rows { Private }
import server/saved_state
import server/store
import ./change_rules
import ./rows { MailCount, Profile, Reading, Report, RunThrough, Seat }

pub data ReadingIndexes { tutor: store.Index<Text> }

pub ReadingIndexes is store.Indexes<Text, Reading> {
  fn add_keys(edit self, _id: Text, reading: Reading) {
    @tutor.add_amount(reading.tutor_id, reading.bytes())
  }
}

pub data ReportIndexes {
  author: store.Index<Text>,
  author_in_run_through: store.Index<(Text, Text)>,
}

pub ReportIndexes is store.Indexes<(Text, Text), Private<Report>> {
  fn add_keys(edit self, _key: (Text, Text), stored: Private<Report>) {
    @author.add_amount(stored.owner, stored.read_for_index(@author).bytes())

    // Each person has at most one report in a run-through.
    if stored.read_for_index(@author_in_run_through).run_through_id is some(id) {
      @author_in_run_through.add_unique((stored.owner, id))
    }
  }
}

pub data RunThroughIndexes { starter: store.Index<Text> }

pub RunThroughIndexes is store.Indexes<(Text, Text), RunThrough> {
  fn add_keys(edit self, _key: (Text, Text), run_through: RunThrough) {
    @starter.add_amount(run_through.starter_id, run_through.bytes())
  }
}

pub type RunThroughs = store.Table<(Text, Text), RunThrough, store.InMemory, RunThroughIndexes>

pub data MemberIndexes { user: store.Index<Text>, student_of: store.Index<Text> }

pub MemberIndexes is store.Indexes<(Text, Text), Seat> {
  fn add_keys(edit self, key: (Text, Text), seat: Seat) {
    @user.add(key.1)
    if seat is :student { @student_of.add_unique(key.0) }  // A reading has at most one student.
  }
}

pub data InvitationIndexes { email: store.Index<Text> }

pub InvitationIndexes is store.Indexes<(Text, Text), Seat> {
  fn add_keys(edit self, key: (Text, Text), _seat: Seat) { @email.add(key.1) }
}

pub type State {
  pub profiles: store.Table<Text, Profile> = store.Table(),
  pub mail_counts: store.Table<Text, MailCount> = store.Table(),
  pub readings: store.Table<Text, Reading, store.InMemory, ReadingIndexes> = store.Table(),

  // By reading and user. The tutor isn't here, since the reading names them.
  pub members: store.Table<(Text, Text), Seat, store.InMemory, MemberIndexes> = store.Table(),

  // By reading and email address.
  pub invitations: store.Table<(Text, Text), Seat, store.InMemory, InvitationIndexes> =
    store.Table(),

  // Whether someone says that they can judge melody, by reading and user. The answer stays when
  // they leave, as their reports do.
  pub melody_answers: store.Table<(Text, Text), Bool> = store.Table(),

  // By reading and id. A report's owner is its author.
  pub reports: store.Table<(Text, Text), Private<Report>, store.InMemory, ReportIndexes> =
    store.Table(),

  // By reading and id.
  pub run_throughs: RunThroughs = store.Table(),
}

pub State is store.Tables

pub type Role = tutor | student | listener

pub fn State.role_of(self, reading_id: Str, user_id: Str) -> Role? {
  // The rules and the exports both call this, so only these claims would notice a mistake in it.
  claim (result == :tutor) == (@readings.get(reading_id) is some(it) and it.tutor_id == user_id)
  claim if result == :student { @members.get((reading_id, user_id)) == :student }
  claim if result == :listener { @members.get((reading_id, user_id)) == :listener }
  claim if @members.has((reading_id, user_id)) { result is not none }

  if @readings.get(reading_id)?.tutor_id == user_id { return :tutor }
  match try @members.get((reading_id, user_id)) {
    :student => :student
    :listener => :listener
  }
}

pub fn State.email_of(self, user_id: Str) -> Text {
  claim if @profiles.get(user_id) is some(profile) { result == profile.email }

  @profiles.get(user_id)?.email else ""
}

pub fn State.judges_melody(self, reading_id: Str, user_id: Str) -> Bool {
  @melody_answers.get((reading_id, user_id)) == true
}

pub fn State.counts_toward_melody(self, reading_id: Str, author_id: Str, report: Report) -> Bool {
  claim result == (report.judged_melody and @melody_answers.get((reading_id, author_id)) == true)

  report.judged_melody and @judges_melody(reading_id, author_id)
}

// Gives the id of the run-through that a report is in, or none if it's a separate hearing.
pub fn State.run_through_of(self, reading_id: Str, report: Report) -> Text? {
  id = try report.run_through_id
  if @run_throughs.has((reading_id, id)) { id } else { none }
}

pub const database = saved_state.Database<State>.new()

// Users sign in with an email address that they've shown is theirs. Their session is in a cookie.
pub const store_options: saved_state.Options = saved_state.Options {
  members: members.Options { token_transport: :cookie, names: :confirmed_emails },
}

pub State is saved_state.Stored {
  keeps_members = true
  keeps_jobs = true

  // This runs after every change, whichever mutation, job or sign-up made it. If a rule is broken,
  // nothing is saved.
  fn rules(before: State, after: State, edit tx: saved_state.Tx) {
    // A new table won't compile until it's listed here, as a reminder to give it a rule.
    State {
      profiles: _,
      mail_counts: _,
      readings: _,
      members: _,
      invitations: _,
      melody_answers: _,
      reports: _,
      run_throughs: _,
    } = after

    kept_readings = tx.keeps_rule(
      "only its tutor starts, changes or deletes a reading",
      change_rules.only_own_readings(before, after, tx.user_id),
    )
    proved require kept_readings

    kept_invitations = tx.keeps_rule(
      "only the tutor invites, and only the invitee answers",
      change_rules.only_tutor_invites(before, after, tx.user_id),
    )
    proved require kept_invitations

    kept_joining = tx.keeps_rule(
      "people join only as they were invited to",
      change_rules.joins_as_invited(before, after, tx.user_id),
    )
    proved require kept_joining

    kept_removals = tx.keeps_rule(
      "only the tutor removes someone else",
      change_rules.only_tutor_removes(before, after, tx.user_id),
    )
    proved require kept_removals

    kept_answers = tx.keeps_rule(
      "only you say whether you can judge melody",
      change_rules.only_own_melody_answer(before, after, tx.user_id),
    )
    proved require kept_answers

    kept_answerers = tx.keeps_rule(
      "only the tutor and listeners answer about melody",
      change_rules.only_reporters_answer(before, after),
    )
    proved require kept_answerers

    kept_authors = tx.keeps_rule(
      "only the tutor and listeners report, in their own names",
      change_rules.reports_in_own_name(before, after, tx.user_id),
    )
    proved require kept_authors

    kept_reports = tx.keeps_rule(
      "only its author changes a report, though the tutor may delete it",
      change_rules.only_author_changes(before, after, tx.user_id),
    )
    proved require kept_reports

    kept_profiles = tx.keeps_rule(
      "nobody sets someone else's name or address",
      change_rules.only_own_profile(before, after, tx.user_id),
    )
    proved require kept_profiles

    tx.guard_rule(
      "a profile's address is one that its owner has confirmed",
      change_rules.addresses_are_confirmed(before, after, tx.members),
    )

    kept_marks = tx.keeps_rule(
      "a report marks only words in the verses that it covers",
      change_rules.marks_fit(before, after, private_rows.read_as),
    )
    proved require kept_marks

    kept_verses = tx.keeps_rule(
      "a verse that's been reported on keeps its number and its count of words",
      change_rules.marks_stay(before, after, private_rows.read_as),
    )
    proved require kept_verses

    kept_starters = tx.keeps_rule(
      "only the student and the tutor start a run-through, in their own names",
      change_rules.run_throughs_in_own_name(before, after, tx.user_id),
    )
    proved require kept_starters

    kept_run_throughs = tx.keeps_rule(
      "a run-through isn't edited, apart from losing the verses that are gone",
      change_rules.run_throughs_stay(before, after),
    )
    proved require kept_run_throughs

    kept_hearings = tx.keeps_rule(
      "only the tutor deletes a run-through, or the student one that has no reports",
      change_rules.run_throughs_deleted_by_right(before, after, tx.user_id, private_rows.read_as),
    )
    proved require kept_hearings

    kept_times = tx.keeps_rule(
      "a report joins only its reading's run-throughs, and takes their time",
      change_rules.reports_take_the_time(before, after, private_rows.read_as),
    )
    proved require kept_times

    kept_deletions = tx.keeps_rule(
      "a deleted reading leaves nothing behind",
      change_rules.nothing_left_behind(before, after),
    )
    proved require kept_deletions

    // No export tests this first, so this message is what the person is shown.
    tx.guard_rule(
      "nobody saves more than their share",
      change_rules.within_share(before, after, tx.user_id),
      message: "Your account has no room left. Delete some of your old readings, reports or run-throughs first.",
    )
  }
}
