// What the server saves, and the rules that it follows. Rows are held in memory, and each change is
// synced to a log on disk before the reply is sent.
import server/members
import server/private_rows { Private }
import server/saved_state
import server/store
import ../share/passage
import ./rows { MailCount, Profile, Reading, Report, Seat }

pub data ReadingIndexes { tutor: store.Index<Text> }

pub ReadingIndexes is store.Indexes<Text, Reading> {
  fn add_keys(edit self, _id: Text, reading: Reading) { @tutor.add(reading.tutor_id) }
}

pub data MemberIndexes { user: store.Index<Text>, student_of: store.Index<Text> }

pub MemberIndexes is store.Indexes<(Text, Text), Seat> {
  fn add_keys(edit self, key: (Text, Text), seat: Seat) {
    @user.add(key.1)
    if seat is :student { @student_of.add_unique(key.0) }  // A reading has at most one student.
  }
}

pub data InvitationIndexes { email: store.Index<Text> }

pub InvitationIndexes is store.Indexes<(Text, Text), Seat> {
  fn add_keys(edit self, key: (Text, Text), _seat: Seat) { @email.add(key.1) }
}

pub type State {
  pub profiles: store.Table<Text, Profile> = store.Table(),
  pub mail_counts: store.Table<Text, MailCount> = store.Table(),
  pub readings: store.Table<Text, Reading, store.InMemory, ReadingIndexes> = store.Table(),

  // By reading and user. The tutor isn't here, since the reading names them.
  pub members: store.Table<(Text, Text), Seat, store.InMemory, MemberIndexes> = store.Table(),

  // By reading and email address.
  pub invitations: store.Table<(Text, Text), Seat, store.InMemory, InvitationIndexes> =
    store.Table(),

  // Whether someone says that they can judge melody, by reading and user. The answer stays when
  // they leave, as their reports do.
  pub melody_answers: store.Table<(Text, Text), Bool> = store.Table(),

  // By reading and id. A report's owner is its author.
  pub reports: store.Table<(Text, Text), Private<Report>> = store.Table(),
}

pub State is store.Tables

pub type Role = tutor | student | listener

pub fn State.role_of(self, reading_id: Str, user_id: Str) -> Role? {
  if @readings.get(reading_id)?.tutor_id == user_id { return :tutor }
  match try @members.get((reading_id, user_id)) {
    :student => :student
    :listener => :listener
  }
}

pub fn State.email_of(self, user_id: Str) -> Text { @profiles.get(user_id)?.email else "" }

pub fn State.judges_melody(self, reading_id: Str, user_id: Str) -> Bool {
  @melody_answers.get((reading_id, user_id)) == true
}

pub fn State.counts_toward_melody(self, reading_id: Str, author_id: Str, report: Report) -> Bool {
  claim result == (report.judged_melody and @melody_answers.get((reading_id, author_id)) == true)

  report.judged_melody and @judges_melody(reading_id, author_id)
}

fn State.has_rows_of(self, reading_id: Str) -> Bool {
  @reports.count_under(reading_id) > 0
    or @members.count_under(reading_id) > 0
    or @invitations.count_under(reading_id) > 0
    or @melody_answers.count_under(reading_id) > 0
}

pub const database = saved_state.Database<State>.new()

// Users sign in with an email address that they've shown is theirs. Their session is in a cookie.
pub const store_options: saved_state.Options = saved_state.Options {
  members: members.Options { token_transport: :cookie, names: :confirmed_emails },
}

pub State is saved_state.Stored {
  keeps_members = true
  keeps_jobs = true

  // This runs after every change, whichever mutation, job or sign-up made it. If a rule is broken,
  // nothing is saved.
  fn rules(before: State, after: State, edit tx: saved_state.Tx) {
    // A new table won't compile until it's listed here. Give it a rule, or write `name: _`.
    State {
      profiles,
      mail_counts: _,
      readings,
      members: seats,
      invitations,
      melody_answers,
      reports,
    } = after

    only_own_profile = profiles.all_changes(before.profiles, (id, _, _) => id == tx.user_id)
    tx.guard_rule("nobody sets someone else's name or address", only_own_profile)

    only_tutor = readings.all_old_rows(before.readings, reading => reading.tutor_id == tx.user_id)
      and readings.all_new_values(before.readings, it => it.tutor_id, id => id == tx.user_id)
    kept_only_tutor =
      tx.keeps_rule("only its tutor starts, changes or deletes a reading", only_tutor)
    proved require kept_only_tutor

    tutor_invites = invitations.all_changes(before.invitations, (key, _, invitation) => {
      before.role_of(key.0, tx.user_id) == :tutor
        or (invitation is none and key.1 == before.email_of(tx.user_id))
    })

    kept_tutor_invites =
      tx.keeps_rule("only the tutor invites, and only the invitee answers", tutor_invites)
    proved require kept_tutor_invites

    by_invitation = seats.all_changes(before.members, (key, _, seat) => {
      invited_as = before.invitations.get((key.0, before.email_of(tx.user_id)))
      seat is none or (key.1 == tx.user_id and seat == invited_as)
    })

    kept_by_invitation = tx.keeps_rule("people join only as they were invited to", by_invitation)
    proved require kept_by_invitation

    tutor_removes = seats.all_changes(before.members, (key, _, _) => {
      key.1 == tx.user_id or before.role_of(key.0, tx.user_id) == :tutor
    })

    kept_tutor_removes = tx.keeps_rule("only the tutor removes someone else", tutor_removes)
    proved require kept_tutor_removes

    own_answer = melody_answers.all_changes(before.melody_answers, (key, _, answer) => {
      key.1 == tx.user_id or (answer is none and not readings.has(key.0))
    })

    kept_own_answer = tx.keeps_rule("only you say whether you can judge melody", own_answer)
    proved require kept_own_answer

    in_own_name = reports.all_changes(before.reports, (key, _, new_report) => {
      written = new_report else return true
      written.owner == tx.user_id and before.role_of(key.0, tx.user_id) is some(:tutor | :listener)
    })

    kept_in_own_name =
      tx.keeps_rule("only the tutor and listeners report, in their own names", in_own_name)
    proved require kept_in_own_name

    only_author = reports.all_changes(before.reports, (key, old_report, new_report) => {
      earlier = old_report else return true
      earlier.owner == tx.user_id
        or (new_report is none and before.role_of(key.0, tx.user_id) == :tutor)
    })

    kept_only_author =
      tx.keeps_rule("only its author changes a report, though the tutor may delete it", only_author)
    proved require kept_only_author

    marks_fit = reports.all_changes(before.reports, (key, _, new_report) => {
      written = new_report else return true
      report = written.read(private_rows.read_as(written.owner)) else return false
      readings.get(key.0) is some(reading) and report.marks.fit(reading.verses)
    })

    tx.guard_rule("a report marks only words in the verses that it covers", marks_fit)

    marks_stay = readings.all_changes(before.readings, (id, old_reading, new_reading) => {
      (some(was), some(now)) = (old_reading, new_reading) else return true
      reports.all().under(id).values().all(stored => {
        report = stored.read(private_rows.read_as(stored.owner)) else return false
        report.marks.verses.all(number => passage.keeps_shape(was.verses, now.verses, number))
      })
    })

    tx.guard_rule(
      "a verse that's been reported on keeps its number and its count of words",
      marks_stay,
    )

    nothing_left = readings.all_changes(before.readings, (id, _, new_reading) => {
      new_reading is not none or not after.has_rows_of(id)
    })

    tx.guard_rule("a deleted reading leaves nothing behind", nothing_left)
  }
}
