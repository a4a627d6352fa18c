// The rows that the server saves. state.stet has their tables and their rules.
import time
import ../share/passage { Verse }

// A form shows the message that follows each `where`.
pub type UserName = Text
  where not it.is_blank() and it.char_count() <= 100, "Enter a name of up to 100 characters."

pub type Title = Text
  where not it.is_blank() and it.char_count() <= 100, "Enter a title of up to 100 characters."

// The address is the confirmed one that they sign in with, in lower case.
pub data Profile { name: UserName, email: Text }

pub data Details { student_name: UserName, title: Title, service_date: time.Date? }

pub data Reading { tutor_id: Text, details: Details, verses: List<Verse> }

// What a tutor can invite someone to be.
pub type Seat = student | listener

// How many invitations someone sent, on the last day in UTC that they sent any.
pub data MailCount { day: time.Date, sent: Int }
