// Each letter is one hearing of a verse with one word, oldest first. With an ear for the melody, P
// is a slip of pronunciation, M of melody, B of both and C is clean. Without one, p is a slip and c
// is clean. A dash is a hearing that had slips, but only of another verse.
fn after(history: Str) -> ScoredWord {
  scored(history.bytes.map(letter => "{Char(letter)}").join(" ")).words[0]
}

// Here spaces divide the hearings, and each letter is one person's report, under that name.
fn scored(history: Str) -> ScoredVerse {
  var hearings = List<Hearing>()
  for hour, letters in history.words().list() {
    hearings.push(Hearing {
      heard_at: Moment.epoch() + 1h * hour,
      opinions: letters.bytes.map(opinion_for),
    })
  }

  score(Verse { number: "1", words: ["word"] }, hearings)
}

fn opinion_for(letter: u8) -> Opinion {
  verse: Text = if letter == '-' { "2" } else { "1" }
  var slips = List<Slip>()
  if letter is 'P' | 'p' | 'B' | '-' { slips.push(Slip { verse, word: 0, kind: :pronunciation }) }
  if letter is 'M' | 'm' | 'B' | '-' { slips.push(Slip { verse, word: 0, kind: :melody }) }
  Opinion {
    listener: "{Char(letter)}",
    marks: Marks { verses: [verse], slips },
    judges_melody: letter is not 'a'..='z',
  }
}

test "a word is shaded by its last five hearings" {
  expect after("").shade() == 0
  expect after("PMC").shade() == 2
  expect after("PPPPPPP").shade() == 5
  expect after("PPCCCC").pronunciation == [true, false, false, false, false]
}

test "a word that's wrong both ways went wrong once, with two slips" {
  expect after("B").shade() == 1 and after("B").all_slips() == 2
}

test "hearings of other verses neither count against a word nor clear it" {
  expect after("-P------").pronunciation == [true]
}

test "someone who can't judge melody doesn't change its score either way" {
  expect after("Mccccc").melody == [true] and after("Mccccc").shade() == 1
  expect after("pc").melody.is_empty() and after("pc").pronunciation == [true, false]

  // This listener marked the melody, and later said that they can't judge it.
  expect after("m").shade() == 0 and not after("m").has_cleared()
}

test "a melody slip that's older than the last five doesn't add to a newer slip's shade" {
  expect after("MPccc").shade() == 2
  expect after("MPcccc").shade() == 1 and after("MPcccc").all_slips() == 2
}

test "a word clears after five clean hearings by people who could tell" {
  expect after(each("PCCCCC", "Pccccc", "MCcCcCCC")).has_cleared()
  expect not after(each("", "CCCCCC", "PCCCC", "MCCCCc", "PCCCCCM", "P-----")).has_cleared()
  expect after("PBCCCCC").times_ever_wrong == 2
  expect after("PBCCCCC").last_wrong == Moment.epoch() + 1h
}

test "several reports of one hearing count once, and no clean one hides a mark" {
  word = copy scored(each("PCCCCC", "cccccP", "PPp")).words[0]
  expect word.pronunciation == [true] and word.shade() == 1 and not word.has_cleared()
  expect scored("PM").words[0].shade() == 1 and scored("PM").words[0].all_slips() == 2
}

test "a shared hearing judges melody only if someone who can has covered the verse" {
  expect scored("M -c -c -c -c -c").words[0].melody == [true]
  expect scored("Cm cM").words[0].melody == [false, true]
}

test "a hearing names those who had a say, with what each marked" {
  verse = scored("Pc-M")
  said = verse.pronunciation_sources[0].judges.map(it => "{it.listener}{it.marked.size}")
  sung = verse.melody_sources[0].judges.map(it => "{it.listener}{it.marked.size}")
  expect said == ["P1", "c0", "M0"] and sung == ["P0", "M1"]
}

test "the three verses with the most slips are picked, and the earliest of a tie" {
  expect pick_verses([5, 0, 0, 2, 2, 2]) == Pick { start: 3, end: 6 }
  expect pick_verses([0, 0, 0, 1, 0, 0]) == Pick { start: 1, end: 4 }
  expect pick_verses([0, 1]) == Pick { start: 0, end: 2 }
  expect pick_verses([0, 0, 0, 0]) is none and pick_verses([]) is none
}

test "any history is scored as a walk back through it would score it" (choices: List<u8>) {
  history = choices.map(choice => "{Char("PMBCCCpmccc-"[Int(choice) % 12])}").join("")
  var heard = 0, sung = 0, said_wrong = 0, sung_wrong = 0, wrong = 0, was_ever_wrong = false
  for letter in history.bytes.reversed() {
    if letter == '-' { continue }
    heard += 1
    if letter is 'A'..='Z' { sung += 1 }
    if heard <= 5 and letter is 'P' | 'p' | 'B' { said_wrong += 1 }
    if sung <= 5 and letter is 'M' | 'B' { sung_wrong += 1 }
    if letter is 'P' | 'p' | 'M' | 'B' {
      was_ever_wrong = true
      if heard <= 5 { wrong += 1 }
    }
  }

  word = after(history)
  expect (word.slips(:pronunciation), word.slips(:melody)) == (said_wrong, sung_wrong)
  expect word.shade() == max(wrong, sung_wrong)
  expect word.has_cleared() == (was_ever_wrong and said_wrong + sung_wrong == 0)
}
