// Proves that no query about a reading tells a listener or a stranger anything of someone else's
// report in it, or their answer about melody. Nothing calls this code.
part proofs/privacy

import server/backend { Now, User }
import server/private_rows { Private }
import ./access { FiledReport }
import ./account
import ./invitations
import ./people
import ./progress
import ./readings
import ./reminders
import ./reports
import ./rows { Report }
import ./run_throughs
import ./state { State }

// Each replaces a row, adds it or, with none, removes it.
pub type Secret =
  | report(id: Text, row: Private<Report>?)
  | melody_answer(person_id: Text, answer: Bool?)

// Returns false, and changes nothing, if the user is entitled to know. It doesn't ask access.stet
// or `role_of`, or a mistake there would change the rule along with the code.
fn make_secret(edit db: State, user: User, reading_id: Str, secret: Secret) -> Bool {
  if db.readings.get(reading_id)?.tutor_id == user.id { return false }
  if db.members.get((reading_id, user.id)) == :student { return false }
  match secret {
    :report(id, row) => {
      if row?.owner == user.id or db.reports.get((reading_id, id))?.owner == user.id {
        return false
      }

      if row is some(saved) {
        db.reports.put((reading_id, id), saved)
      } else {
        db.reports.remove((reading_id, id))
      }
    }
    :melody_answer(person_id, answer) => {
      if person_id == user.id { return false }
      if answer is some(given) {
        db.melody_answers.put((reading_id, person_id), given)
      } else {
        db.melody_answers.remove((reading_id, person_id))
      }
    }
  }

  true
}

// Every query, with its parameters apart from the reading's id. Add a case for each new one.
pub type Query =
  | my_name
  | my_invitations
  | my_readings
  | reading
  | setup
  | people
  | progress
  | flags(before: Text?)
  | reports
  | report(id: Text)
  | run_throughs(now: Now)

type Reply =
  | my_name(Text)
  | my_invitations(List<invitations.Invitation>)
  | my_readings(List<readings.ListedReading>)
  | reading(readings.OpenReading)
  | setup(readings.Setup)
  | people(people.People)
  | progress(progress.Progress)
  | flags(reminders.Flags)
  | reports(List<reports.ListedReport>)
  | report(reports.OpenReport)
  | run_throughs(List<run_throughs.ListedRunThrough>)

fn ask(db: State, user: User, id: Text, query: Query) -> Reply {
  match query {
    :my_name => :my_name(account.my_name(user, db))
    :my_invitations => :my_invitations(invitations.mine(user, db))
    :my_readings => :my_readings(readings.mine(user, db))
    :reading => :reading(readings.one(user, db, id))
    :setup => :setup(readings.setup(user, db, id))
    :people => :people(people.list(user, db, id))
    :progress => :progress(progress.of(user, db, id))
    :flags(before) => :flags(reminders.list(user, db, id, before))
    :reports => :reports(reports.list(user, db, id))
    :report(report_id) => :report(reports.one(user, db, id, report_id))
    :run_throughs(now) => :run_throughs(run_throughs.list(user, db, now, id))
  }
}

type Outcome<E> = replied(Reply) | refused(E)

fn outcome<E>(call: fn() -> Reply fails E) -> Outcome<E> {
  :replied(call() catch refusal { return :refused(refusal) })
}

// `fails nothing` makes sure that refusals are caught, and compared too.
pub fn secret_changes_no_reply(
  edit db: State,
  user: User,
  id: Text,
  secret: Secret,
  query: Query,
) -> ProofOnly<Bool> fails nothing {
  claim result

  earlier = copy db
  if not make_secret(edit db, user, id, secret) { return proof_only(true) }
  before = outcome(() => ask(earlier, user, id, query))
  after = outcome(() => ask(db, user, id, query))

  // A proof can't compare walks of two tables, so this goes by what `access.reports` claims.
  if query is :flags(_) | :reports | :run_throughs(_) and viewer_in(db, user, id) is some(viewer) {
    (was, now) = (access.reports(earlier, viewer), access.reports(db, viewer))
    prove every filed in was { filed.author_id == user.id and filed.is_saved_in(db, id) }
    prove every filed in now {
      filed.author_id == user.id and filed.is_saved_in(earlier, id)
    }

    prove every filed in was {
      any other in now { identical(filed, other) }
    }

    prove every filed in now {
      any other in was { identical(filed, other) }
    }

    proof one_order(was, now)

    _ = lists_alike(earlier, db, viewer, was.reversed())
    _ = links_alike(earlier, db, user, was)
    _ = places_alike(earlier, db, id, was)
    prove identical(before, after)
  }

  proof_only(identical(before, after))
}
