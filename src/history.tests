// Plays drawn histories through the server, and after each step compares what everyone is sent with
// plain lists of reports and run-throughs. The model calls none of the code that it checks.
import calls { Edit, Seen }
import server/scenarios { TestClient, kill, start }
import ../share/marks { Kind, Marks, Slip }
import ../share/passage { Verse }
import ../share/scoring { Judge, Pick, ScoredVerse, ScoredWord, Source }
import ./family { Family }
import ./main { play }
import ./people
import ./progress
import ./readings { Setup }
import ./reminders
import ./reports { Entry }
import ./run_throughs

table Reporter | label: Str {
  tova         | "Tova"
  ruth         | "Ruth"
  ben          | "Ben"
}

// With so few days, hearings often tie, and are often reported out of order.
type Day = Int where 0 <= it <= 2

// The bits of `skipped` are verses, and those of `said` and `sung` are words. No day means now.
// `joins` counts round the run-throughs, and without it the hearing is separate.
data DrawnEntry { skipped: u8, said: u16, sung: u16, day: Day?, joins: u8? }

// `which` counts round the saved reports, or the run-throughs.
type Change =
  | correct(which: u8, drawn: DrawnEntry)
  | delete(which: u8, by_tutor: Bool)
  | start_run_through(day: Day?)
  | delete_run_through(which: u8, by_tutor: Bool)
  | change_melody_answer(Reporter)
  | leave_or_rejoin
  | move_first_verse_last
  | restart

// Every round has a report, so that most verses are heard over five times.
data Round { author: Reporter, entry: DrawnEntry, change: Change? }
type Rounds = List<Round> where 8 <= it.size <= 16

test "the progress and each person's reports agree with a plain list" (rounds: Rounds)
    with scenarios {
  set_time_limit(5m)
  play(() => {
    everyone = family.gather()
    var model = Model {
      everyone,
      verses: everyone.tova.send(Server.readings.one(everyone.id)).verses,
    }

    // The tutor's other reading has the same verses, and mustn't count here.
    family.report(
      everyone.tova,
      family.start_reading(everyone.tova),
      family.heard("123456", said: "a1"),
    )
    for day in [some(Day(1)), none] { model.start_run_through(day) }
    for round in rounds {
      model.report(round.author, round.entry)
      model.compare()
      model.apply(round.change else continue)
      model.compare()
    }
  })
}

// `turn` counts the reports and run-throughs that were made before this one.
data Kept {
  id: Text,
  turn: Int,
  author: Reporter,
  marks: Marks,
  judged_melody: Bool,
  heard_at: Moment,
  run_through_id: Text?,
}

data Started { id: Text, turn: Int, heard_at: Moment }

data Model {
  everyone: Family,
  verses: List<Verse>,
  kept: List<Kept> = [],  // in the order that they were reported
  started: List<Started> = [],
  turns: Int = 0,
  judges_melody: [Bool; 3] = [true, true, false],
  ruth_has_left: Bool = false,
}

// ## Taking a step, in the server and in the model

fn Model.client(self, reporter: Reporter) -> TestClient {
  match reporter {
    :tova => @everyone.tova
    :ruth => @everyone.ruth
    :ben => @everyone.ben
  }
}

fn Model.has_left(self, reporter: Reporter) -> Bool { reporter is :ruth and @ruth_has_left }

fn Model.entry(self, drawn: DrawnEntry, judged_melody: Bool) -> Entry {
  var marked = Marks {}, bit = 0
  for position, verse in @verses {
    is_last_chance = marked.verses.is_empty() and position == @verses.size - 1
    if has_bit(drawn.skipped, position) and not is_last_chance { continue }
    marked.verses.push(verse.number)
    for word in 0..verse.words.size {
      slip = Slip { verse: verse.number, word, kind: :pronunciation }
      if has_bit(drawn.said, bit) { marked.slips.push(slip) }
      if has_bit(drawn.sung, bit) and judged_melody {
        marked.slips.push(Slip { ..slip, kind: :melody })
      }

      bit += 1
    }
  }

  Entry {
    marks: marked,
    heard_at: time_of(drawn.day),
    occasion: if @joined(drawn) is some(it) { :run_through(it.id) } else { :separate },
  }
}

fn time_of(day: Day?) -> Moment? { day.map(it => Moment.epoch() + 24h * it) }

fn Model.joined(self, drawn: DrawnEntry) -> Started? {
  if @started.is_empty() { none } else { @started[Int(try drawn.joins) % @started.size] }
}

fn Model.reports_on(self, run_through_id: Str) -> List<Kept> {
  @kept.filter(it => it.run_through_id == run_through_id)
}

// Whether this would be the author's second report in a run-through.
fn Model.is_second(self, author: Reporter, drawn: DrawnEntry, report_id: Str?) -> Bool {
  run_through = @joined(drawn) else return false
  @reports_on(run_through.id).any(it => it.author == author and it.id != report_id)
}

fn has_bit(bits: Int, position: Int) -> Bool { ((bits >> position) & 1) == 1 }

fn Model.report(edit self, author: Reporter, drawn: DrawnEntry) {
  if @has_left(author) { return }
  (client, id, judged_melody) = (@client(author), @everyone.id, @judges_melody[Int(author)])
  entry = @entry(drawn, judged_melody)
  if @is_second(author, drawn, report_id: none) {
    expect client.send(family.reporting(client, id, entry)) fails e and e.kind is :invalid
    return @report(author, DrawnEntry { ..drawn, joins: none })
  }

  sent_at = Clock.now()
  client.send(family.reporting(client, id, entry))
  added = client.send(Server.reports.list(id)).first_where(row => @kept.all(it => it.id != row.id))
    else panic("a new report is listed for its author")
  run_through = @joined(drawn)
  @kept.push(Kept {
    id: added.id,
    turn: @turns,
    author,
    marks: entry.marks,
    judged_melody,
    heard_at: run_through?.heard_at else expected_time(entry.heard_at, sent_at, added.heard_at),
    run_through_id: run_through?.id,
  })

  @turns += 1
}

fn Model.start_run_through(edit self, day: Day?) {
  Family { id, maya, .. } = copy @everyone
  sent_at = Moment.epoch() + Duration.from_ms(Clock.now().ms())  // The server keeps whole ms.
  new_id = family.run_through(maya, id, "2-2", at: time_of(day))
  saved = maya.send(Server.run_throughs.list(id)).first_where(it => it.id == new_id)?.heard_at
  heard_at = expected_time(time_of(day), sent_at, saved)
  @started.push(Started { id: new_id, turn: @turns, heard_at })
  @turns += 1
}

fn Model.delete_run_through(edit self, at: Int, by_tutor: Bool) {
  Family { id, tova, maya, .. } = copy @everyone
  gone = copy @started[at].id
  deleting = Server.run_throughs.delete(id, gone)
  if not by_tutor and not @reports_on(gone).is_empty() {
    expect maya.send(deleting) fails e and e.kind is :forbidden
    return
  }

  (if by_tutor { tova } else { maya }).send(deleting)
  _ = @started.remove(at)
  for edit kept in @kept {
    if kept.run_through_id == gone { kept.run_through_id = none }
  }
}

// Only the server knows just when "now" was.
fn expected_time(entered: Moment?, sent_at: Moment, saved: Moment?) -> Moment {
  if entered is some(given) { return given }
  chosen = saved else panic("a saved report has a time")
  expect sent_at <= chosen <= Clock.now()
  chosen
}

fn Model.apply(edit self, change: Change) {
  Family { id, tova, ruth, .. } = copy @everyone
  match change {
    :correct(_, _) | :delete(_, _) if @kept.is_empty() => {}
    :correct(which, drawn) => @correct(Int(which) % @kept.size, drawn)
    :delete(which, by_tutor) => {
      gone = @kept.remove(Int(which) % @kept.size)
      client = @client(if by_tutor or @has_left(gone.author) { :tova } else { gone.author })
      client.send(family.deleting(client, id, gone.id))
    }
    :start_run_through(day) => @start_run_through(day)
    :delete_run_through(_, _) if @started.is_empty() => {}
    :delete_run_through(which, by_tutor) =>
      @delete_run_through(Int(which) % @started.size, by_tutor)
    :change_melody_answer(reporter) => if not @has_left(reporter) {
      answer = not @judges_melody[Int(reporter)]
      @client(reporter).send(Server.people.set_judges_melody(id, answer))
      @judges_melody[Int(reporter)] = answer
    }
    :leave_or_rejoin => {
      if @ruth_has_left {
        family.invite(tova, id, "Ruth", :listener)
        family.accept(ruth, @judges_melody[Int(Reporter.ruth)])
      } else {
        ruth.send(Server.people.leave(id))
      }

      @ruth_has_left = not @ruth_has_left
    }
    :move_first_verse_last => {
      @verses.push(@verses.remove(0))
      typed = @verses.map(verse => "{verse.number} {verse.words.join(" ")}").join("\n")
      setup = tova.send(Server.readings.setup(id))
      _ = tova.send(Server.readings.update(id, Edit.of(setup, Setup { ..setup, passage: typed })))
    }
    :restart => {
      kill()
      start([])
    }
  }
}

fn Model.correct(edit self, at: Int, drawn: DrawnEntry) {
  was = copy @kept[at]
  if @has_left(was.author) { return }
  (client, entry, sent_at) = (@client(was.author), @entry(drawn, was.judged_melody), Clock.now())
  correcting = family.correcting(client, @everyone.id, was.id, entry)
  if @is_second(was.author, drawn, was.id) {
    expect client.send(correcting) fails e and e.kind is :invalid
    return
  }

  saved = client.send(correcting).entry
  run_through = @joined(drawn)
  heard_at = if run_through is some(it) {
    it.heard_at
  } else if was.run_through_id is not none {
    entry.heard_at else was.heard_at
  } else {
    expected_time(entry.heard_at, sent_at, saved.heard_at)
  }

  @kept[at] = Kept { ..was, marks: entry.marks, heard_at, run_through_id: run_through?.id }
}

// ## What everyone should be sent

fn Model.compare(self) {
  Family { id, maya, .. } = @everyone
  standing = maya.send(Server.progress.of(id))
  verses = @verses.map(verse => @score(verse))
  expect standing.hearing_count == @hearings().size
  expect standing.verses == verses
  expect standing.to_practice == worst_three(verses)

  expect maya.send(Server.reports.list(id)).map(it => it.id) == @newest_first().map(it => it.id)
  for reporter in Reporter.all {
    (client, listing) = (@client(reporter), Server.reports.list(id))
    if @has_left(reporter) {
      expect client.send(listing) fails e and e.kind is :not_found
    } else {
      visible = @newest_first().filter(it => reporter is :tova or it.author == reporter)
      expect client.send(listing).map(it => it.id) == visible.map(it => it.id)

      rows = client.send(Server.run_throughs.list(id))
      expected = @started.sorted_by(it => (it.heard_at, it.turn)).reversed()
      expect rows.map(it => it.id) == expected.map(it => it.id)
      for row in rows {
        own = visible.filter(it => it.run_through_id == row.id).reversed()
        expect row.reports.map(it => it.id) == own.map(it => it.id)
      }

      // Each comparison chooses the next run-through, so that they all get a turn.
      for chosen in [none, @started.get(@turns % max(1, @started.size))] {
        expect client.send(Server.reminders.list(id, chosen?.id)).slips == @flags(reporter, chosen)
      }
    }
  }
}

fn Model.newest_first(self) -> List<Kept> {
  var ordered = List<Kept>()
  for kept in @kept {
    ordered.insert(ordered.count(it => it.heard_at > kept.heard_at), kept)
  }

  ordered
}

// Each hearing's reports, with the newest hearing first.
fn Model.hearings(self, before: Started? = none) -> List<List<Kept>> {
  separate = @kept.filter(it => it.run_through_id is none)
  var all = List<(Moment, Int, List<Kept>)>()
  for it in separate { all.push((it.heard_at, it.turn, [it])) }
  for it in @started { all.push((it.heard_at, it.turn, @reports_on(it.id))) }
  if before is some(end) { all.retain(it => (it.0, it.1) < (end.heard_at, end.turn)) }
  all.sorted_by(it => (it.0, it.1)).reversed().map(it => it.2).filter(it => not it.is_empty())
}

// Walks back through the hearings, to the first that judged each verse. A listener's are made of
// just their own reports.
fn Model.flags(self, reporter: Reporter, chosen: Started?) -> List<Slip> {
  hearings = @hearings(before: chosen)
  var flags = List<Slip>()
  for kind in Kind.all {
    if kind is :melody and not @judges_melody[Int(reporter)] { continue }
    for verse in @verses {
      for hearing in hearings {
        judges = hearing.filter(it => {
          (reporter is :tova or it.author == reporter)
            and it.marks.verses.has(verse.number)
            and (kind is :pronunciation or (it.judged_melody and @judges_melody[Int(it.author)]))
        })

        if judges.is_empty() { continue }
        for word in 0..verse.words.size {
          slip = Slip { verse: verse.number, word, kind }
          if judges.any(it => it.marks.slips.has(slip)) { flags.push(slip) }
        }

        break
      }
    }
  }

  flags
}

// Walks back through the hearings, until each kind of slip has had five that could judge it.
fn Model.score(self, verse: Verse) -> ScoredVerse {
  unheard = ScoredWord {
    pronunciation: [],
    melody: [],
    times_wrong: 0,
    times_ever_wrong: 0,
    last_wrong: none,
  }

  var words = List.filled(verse.words.size, unheard)
  var pronunciation_sources = List<Source>(), melody_sources = List<Source>()
  for hearing in @hearings() {
    covering = hearing.filter(it => it.marks.verses.has(verse.number))
    if covering.is_empty() { continue }
    with_ear = covering.filter(it => it.judged_melody and @judges_melody[Int(it.author)])
    is_recent = pronunciation_sources.size < 5
    is_recent_melody = not with_ear.is_empty() and melody_sources.size < 5
    if is_recent {
      pronunciation_sources.insert(0, source_of(covering, verse, :pronunciation))
    }

    if is_recent_melody {
      melody_sources.insert(0, source_of(with_ear, verse, :melody))
    }

    for position, edit word in words {
      slip = Slip { verse: verse.number, word: position, kind: :pronunciation }
      said_wrong = covering.any(it => it.marks.slips.has(slip))
      sung_wrong = with_ear.any(it => it.marks.slips.has(Slip { ..slip, kind: :melody }))
      if is_recent { word.pronunciation.insert(0, said_wrong) }
      if is_recent_melody { word.melody.insert(0, sung_wrong) }
      if said_wrong or sung_wrong {
        if is_recent { word.times_wrong += 1 }
        word.times_ever_wrong += 1
        if word.last_wrong is none { word.last_wrong = hearing[0].heard_at }
      }
    }
  }

  ScoredVerse { verse, words, pronunciation_sources, melody_sources }
}

fn source_of(judges: [Kept], verse: Verse, kind: Kind) -> Source {
  positions = List.filled_by(verse.words.size, word => Int(word))
  Source {
    heard_at: judges[0].heard_at,
    judges: judges.map(kept => Judge {
      listener: kept.author.label,
      marked: positions.filter(word => kept.marks.slips.has(Slip {
        verse: verse.number,
        word,
        kind,
      })),
    }),
  }
}

fn worst_three(verses: [ScoredVerse]) -> Pick? {
  var worst: Pick? = none, most = 0
  for first in 0..=verses.size - 3 {
    words = verses[first..first + 3].flat_map(verse => verse.words)
    slips = words.flat_map(word => word.pronunciation + word.melody).count(slipped => slipped)
    if slips > most {
      (worst, most) = (Pick { start: first, end: first + 3 }, slips)
    }
  }

  worst
}
