// What the server saves, and the rules that it follows. Rows are held in memory, and each change is
// synced to a log on disk before the reply is sent.
import time
import server/members
import server/saved_state
import server/store
import ../share/passage { Verse }

// A form shows the message that follows each `where`.
pub type UserName = Text
  where not it.is_blank() and it.char_count() <= 100, "Enter a name of up to 100 characters."

pub type Title = Text
  where not it.is_blank() and it.char_count() <= 100, "Enter a title of up to 100 characters."

// The address is the confirmed one that they sign in with, in lower case.
pub data Profile { name: UserName, email: Text }

pub data Details { student_name: UserName, title: Title, service_date: time.Date? }

pub data Reading { tutor_id: Text, details: Details, verses: List<Verse> }

pub data ReadingIndexes { tutor: store.Index<Text> }

pub ReadingIndexes is store.Indexes<Text, Reading> {
  fn add_keys(edit self, _id: Text, reading: Reading) { @tutor.add(reading.tutor_id) }
}

pub type State {
  pub profiles: store.Table<Text, Profile> = store.Table(),  // by user id
  pub readings: store.Table<Text, Reading, store.InMemory, ReadingIndexes> = store.Table(),
}

pub State is store.Tables

pub const database = saved_state.Database<State>.new()

// Users sign in with an email address that they've shown is theirs. Their session is in a cookie.
pub const store_options: saved_state.Options = saved_state.Options {
  members: members.Options { token_transport: :cookie, names: :confirmed_emails },
}

pub State is saved_state.Stored {
  keeps_members = true
  keeps_jobs = true

  // This runs after every change, whichever mutation, job or sign-up made it. If a rule is broken,
  // nothing is saved.
  fn rules(before: State, after: State, edit tx: saved_state.Tx) {
    // A new table won't compile until it's listed here. Give it a rule, or write `name: _`.
    State { profiles, readings } = after

    only_own_profile = profiles.all_changes(before.profiles, (id, _, _) => id == tx.user_id)
    tx.guard_rule("nobody sets someone else's name or address", only_own_profile)

    only_tutor = readings.all_old_rows(before.readings, reading => reading.tutor_id == tx.user_id)
      and readings.all_new_values(before.readings, it => it.tutor_id, id => id == tx.user_id)
    kept_only_tutor =
      tx.keeps_rule("only its tutor starts, changes or deletes a reading", only_tutor)
    proved require kept_only_tutor
  }
}
