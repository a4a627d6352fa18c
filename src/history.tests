// Plays drawn histories through the server, and after each step compares what everyone is sent with
// a plain list of reports. The model calls none of the code that it checks.
import calls { Edit, Seen }
import server/scenarios { TestClient, kill, start }
import ../share/marks { Kind, Marks, Slip }
import ../share/passage { Verse }
import ../share/scoring { Judge, Run, ScoredVerse, ScoredWord, Source }
import ./family { Family }
import ./main { play }
import ./people
import ./progress
import ./readings { Setup }
import ./reports { Entry }

table Reporter | label: Str {
  tova         | "Tova"
  ruth         | "Ruth"
  ben          | "Ben"
}

// With so few days, hearings often tie, and are often reported out of order.
type Day = Int where 0 <= it <= 2

// The bits of `skipped` are verses, and those of `said` and `sung` are words. No day means now.
data Sheet { skipped: u8, said: u16, sung: u16, day: Day? }

// `which` counts round the saved reports.
type Change =
  | correct(which: u8, sheet: Sheet)
  | delete(which: u8, by_tutor: Bool)
  | change_melody_answer(Reporter)
  | leave_or_rejoin
  | move_first_verse_last
  | restart

// Every round has a report, so that most verses are heard over five times.
data Round { author: Reporter, sheet: Sheet, change: Change? }
type Rounds = List<Round> where 8 <= it.size <= 16

test "the progress and each person's reports agree with a plain list" (rounds: Rounds)
    with scenarios {
  set_time_limit(5m)
  play(() => {
    everyone = family.gather()
    var model = Model {
      everyone,
      verses: everyone.tova.send(Server.readings.one(everyone.id)).verses,
    }

    // The tutor's other reading has the same verses, and mustn't count here.
    family.report(
      everyone.tova,
      family.start_reading(everyone.tova),
      family.heard("123456", said: "a1"),
    )
    for round in rounds {
      model.report(round.author, round.sheet)
      model.compare()
      model.apply(round.change else continue)
      model.compare()
    }
  })
}

data Kept { id: Text, author: Reporter, marks: Marks, judged_melody: Bool, heard_at: Moment }

data Model {
  everyone: Family,
  verses: List<Verse>,
  kept: List<Kept> = [],  // in the order that they were reported
  judges_melody: [Bool; 3] = [true, true, false],
  ruth_has_left: Bool = false,
}

// ## Taking a step, in the server and in the model

fn Model.client(self, reporter: Reporter) -> TestClient {
  match reporter {
    :tova => @everyone.tova
    :ruth => @everyone.ruth
    :ben => @everyone.ben
  }
}

fn Model.has_left(self, reporter: Reporter) -> Bool { reporter is :ruth and @ruth_has_left }

fn Model.entry(self, sheet: Sheet, judged_melody: Bool) -> Entry {
  var marked = Marks {}, bit = 0
  for position, verse in @verses {
    is_last_chance = marked.verses.is_empty() and position == @verses.size - 1
    if has_bit(sheet.skipped, position) and not is_last_chance { continue }
    marked.verses.push(verse.number)
    for word in 0..verse.words.size {
      slip = Slip { verse: verse.number, word, kind: :pronunciation }
      if has_bit(sheet.said, bit) { marked.slips.push(slip) }
      if has_bit(sheet.sung, bit) and judged_melody {
        marked.slips.push(Slip { ..slip, kind: :melody })
      }

      bit += 1
    }
  }

  Entry { marks: marked, heard_at: sheet.day.map(day => Moment.epoch() + 24h * day) }
}

fn has_bit(bits: Int, position: Int) -> Bool { ((bits >> position) & 1) == 1 }

fn Model.report(edit self, author: Reporter, sheet: Sheet) {
  if @has_left(author) { return }
  (client, id, judged_melody) = (@client(author), @everyone.id, @judges_melody[Int(author)])
  entry = @entry(sheet, judged_melody)
  sent_at = Clock.now()
  client.send(family.reporting(client, id, entry))
  added = client.send(Server.reports.list(id)).first_where(row => @kept.all(it => it.id != row.id))
    else panic("a new report is listed for its author")
  heard_at = expected_time(entry, sent_at, saved: added.heard_at)
  @kept.push(Kept { id: added.id, author, marks: entry.marks, judged_melody, heard_at })
}

// Only the server knows just when "now" was.
fn expected_time(entry: Entry, sent_at: Moment, saved: Moment?) -> Moment {
  if entry.heard_at is some(given) { return given }
  chosen = saved else panic("a saved report has a time")
  expect sent_at <= chosen <= Clock.now()
  chosen
}

fn Model.apply(edit self, change: Change) {
  Family { id, tova, ruth, .. } = copy @everyone
  match change {
    :correct(_, _) | :delete(_, _) if @kept.is_empty() => {}
    :correct(which, sheet) => @correct(Int(which) % @kept.size, sheet)
    :delete(which, by_tutor) => {
      gone = @kept.remove(Int(which) % @kept.size)
      client = @client(if by_tutor or @has_left(gone.author) { :tova } else { gone.author })
      client.send(family.deleting(client, id, gone.id))
    }
    :change_melody_answer(reporter) => if not @has_left(reporter) {
      answer = not @judges_melody[Int(reporter)]
      @client(reporter).send(Server.people.set_judges_melody(id, answer))
      @judges_melody[Int(reporter)] = answer
    }
    :leave_or_rejoin => {
      if @ruth_has_left {
        family.invite(tova, id, "Ruth", :listener)
        family.accept(ruth, @judges_melody[Int(Reporter.ruth)])
      } else {
        ruth.send(Server.people.leave(id))
      }

      @ruth_has_left = not @ruth_has_left
    }
    :move_first_verse_last => {
      @verses.push(@verses.remove(0))
      typed = @verses.map(verse => "{verse.number} {verse.words.join(" ")}").join("\n")
      setup = tova.send(Server.readings.setup(id))
      _ = tova.send(Server.readings.update(id, Edit.of(setup, Setup { ..setup, passage: typed })))
    }
    :restart => {
      kill()
      start([])
    }
  }
}

fn Model.correct(edit self, at: Int, sheet: Sheet) {
  was = copy @kept[at]
  if @has_left(was.author) { return }
  (client, entry, sent_at) = (@client(was.author), @entry(sheet, was.judged_melody), Clock.now())
  saved = client.send(family.correcting(client, @everyone.id, was.id, entry)).entry
  @kept[at] = Kept {
    ..was,
    marks: entry.marks,
    heard_at: expected_time(entry, sent_at, saved.heard_at),
  }
}

// ## What everyone should be sent

fn Model.compare(self) {
  Family { id, maya, .. } = @everyone
  standing = maya.send(Server.progress.of(id))
  verses = @verses.map(verse => @score(verse))
  expect standing.hearing_count == @kept.size
  expect standing.verses == verses
  expect standing.to_practice == worst_three(verses)

  expect maya.send(Server.reports.list(id)).map(it => it.id) == @newest_first().map(it => it.id)
  for reporter in Reporter.all {
    (client, listing) = (@client(reporter), Server.reports.list(id))
    if @has_left(reporter) {
      expect client.send(listing) fails e and e.kind is :not_found
    } else {
      visible = @newest_first().filter(it => reporter is :tova or it.author == reporter)
      expect client.send(listing).map(it => it.id) == visible.map(it => it.id)
    }
  }
}

fn Model.newest_first(self) -> List<Kept> {
  var ordered = List<Kept>()
  for kept in @kept {
    ordered.insert(ordered.count(it => it.heard_at > kept.heard_at), kept)
  }

  ordered
}

// Walks back through the reports, until each kind of slip has had five that could judge it.
fn Model.score(self, verse: Verse) -> ScoredVerse {
  unheard = ScoredWord {
    pronunciation: [],
    melody: [],
    times_wrong: 0,
    times_ever_wrong: 0,
    last_wrong: none,
  }

  var words = List.filled(verse.words.size, unheard)
  var pronunciation_sources = List<Source>(), melody_sources = List<Source>()
  for kept in @newest_first().filter(it => it.marks.verses.has(verse.number)) {
    has_ear = kept.judged_melody and @judges_melody[Int(kept.author)]
    is_recent = pronunciation_sources.size < 5
    is_recent_melody = has_ear and melody_sources.size < 5
    if is_recent {
      pronunciation_sources.insert(0, source_of([kept], verse, :pronunciation))
    }

    if is_recent_melody { melody_sources.insert(0, source_of([kept], verse, :melody)) }
    for position, edit word in words {
      slip = Slip { verse: verse.number, word: position, kind: :pronunciation }
      said_wrong = kept.marks.slips.has(slip)
      sung_wrong = has_ear and kept.marks.slips.has(Slip { ..slip, kind: :melody })
      if is_recent { word.pronunciation.insert(0, said_wrong) }
      if is_recent_melody { word.melody.insert(0, sung_wrong) }
      if said_wrong or sung_wrong {
        if is_recent { word.times_wrong += 1 }
        word.times_ever_wrong += 1
        if word.last_wrong is none { word.last_wrong = kept.heard_at }
      }
    }
  }

  ScoredVerse { verse, words, pronunciation_sources, melody_sources }
}

fn source_of(judges: [Kept], verse: Verse, kind: Kind) -> Source {
  positions = List.filled_by(verse.words.size, word => Int(word))
  Source {
    heard_at: judges[0].heard_at,
    judges: judges.map(kept => Judge {
      listener: kept.author.label,
      marked: positions.filter(word => kept.marks.slips.has(Slip {
        verse: verse.number,
        word,
        kind,
      })),
    }),
  }
}

fn worst_three(verses: [ScoredVerse]) -> Run? {
  var worst: Run? = none, most = 0
  for first in 0..=verses.size - 3 {
    words = verses[first..first + 3].flat_map(verse => verse.words)
    slips = words.flat_map(word => word.pronunciation + word.melody).count(slipped => slipped)
    if slips > most {
      (worst, most) = (Run { start: first, end: first + 3 }, slips)
    }
  }

  worst
}
