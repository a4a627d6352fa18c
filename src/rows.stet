// The rows that the server saves. state.stet has their tables and their rules.
import time
import ../share/marks { Marks }
import ../share/passage { Verse }

// A form shows the message that follows each `where`.
pub type UserName = Text
  where not it.is_blank() and it.char_count() <= 100, "Enter a name of up to 100 characters."

pub type Title = Text
  where not it.is_blank() and it.char_count() <= 100, "Enter a title of up to 100 characters."

pub type Note = Text where it.char_count() <= 1_000, "Keep the note to 1,000 characters."

// The address is the confirmed one that they sign in with, in lower case.
pub data Profile { name: UserName, email: Text }

pub data Details { student_name: UserName, title: Title, service_date: time.Date? }

// `revision` goes up whenever the verses change.
pub data Reading { tutor_id: Text, details: Details, verses: List<Verse>, revision: Int = 1 }

// What a tutor can invite someone to be.
pub type Seat = student | listener

// `judged_melody` is whether its author could judge melody when they made it. Only its author
// changes a report, so it keeps the id of a run-through that's deleted. `State.run_through_of` says
// whether it's in one now.
pub data Report {
  marks: Marks,
  judged_melody: Bool,
  heard_at: Moment,
  note: Note,
  run_through_id: Text? = none,
} where judged_melody or marks.count(:melody) == 0

// One chanting, which several people can report on. `verses` has their numbers.
pub data RunThrough { starter_id: Text, verses: List<Text>, heard_at: Moment }

pub fn RunThrough.is_recent(self, now: Moment) -> Bool { now - @heard_at <= 24h }

// The verse numbers that aren't in the passage drop out.
pub fn RunThrough.within(self, passage_verses: [Verse]) -> RunThrough {
  // The rules and the exports both call this, so only these claims would notice a mistake in it.
  claim result.starter_id == @starter_id and result.heard_at == @heard_at
  claim every number: Text {
    result.verses.has(number)
      == (@verses.has(number) and any verse in passage_verses { verse.number == number })
  }

  verses = @verses.filter(number => passage_verses.any(verse => verse.number == number))
  RunThrough { ..self, verses }
}

// How many invitations someone sent, on the last day in UTC that they sent any.
pub data MailCount { day: time.Date, sent: Int }

// ## Sizes
// These are about what a row takes of the server's memory, in bytes.

pub fn Reading.bytes(self) -> Size {
  1_000 + @verses.sum(verse => 50 + verse.words.sum(word => 25 + word.size))
}

pub fn Report.bytes(self) -> Size {
  200 + @note.size + 50 * (@marks.verses.size + @marks.slips.size)
}

pub fn RunThrough.bytes(self) -> Size { 300 + 50 * @verses.size }
