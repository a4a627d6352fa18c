fn numbers(text: Str) -> List<Text> { parse(text).map(verse => verse.number) }
fn words(text: Str) -> List<Text> { parse(text).map(verse => verse.words.join("|")) }

test "a verse ends with its line, or at a sof pasuq" {
  expect words("a b\r\n\n  c\u{a0}d  ") == ["a|b", "c|d"]
  expect words("יהי אור׃ יום אחד׃\n") == ["יהי|אור׃", "יום|אחד׃"]
}

test "words that a maqaf joins are marked separately, and signs aren't words" {
  expect words("על־פני תהום") == ["על־|פני|תהום"]
  expect words("אלהים ׀ לאור") == ["אלהים ׀|לאור"]
  expect words(`יום אחד׃ {פ} ויאמר`) == ["יום|אחד׃", "ויאמר"]
}

test "numbers carry on from the last one that was given" {
  expect numbers("a\nb") == ["1", "2"]
  expect numbers("6:9 a\nb\n7:1 c\n5. d") == ["6:9", "6:10", "7:1", "7:5"]
  expect numbers("1:31\na\n1\nb") == ["1:31", "2:1"]
  expect numbers("\u{200f}12:3 אור") == ["12:3"]
}

test "a Hebrew number in brackets is read, but a word in brackets stays a word" {
  expect numbers("(טו) אור׃ (כג) יום׃") == ["15", "23"]
  expect words("(הוצא) היצא") == ["(הוצא)|היצא"]
  expect words("לא תרצח") == ["לא|תרצח"]
}

test "a passage that can't be used is explained" {
  expect parse(each("", " \n", "1:1", "…")) fails e and e.reason == "Enter at least one verse."
  expect parse("a\n1 b") fails e and e.reason.starts_with("Two verses are numbered 1.")
  expect parse("a ".repeat(81)) fails e and e.reason.starts_with("Verse 1 has over 80 words.")
  expect parse("a".repeat(61)) fails e and e.reason.contains("a word that's too long")
  expect parse("a\n".repeat(251)) fails e and e.reason.contains("up to 250 verses")
  expect parse("a\n".repeat(250)).size == 250
}

test "a passage that's opened for editing and saved is unchanged" (choices: List<u8>) {
  pieces: [Str] = ["אור", "b", " ", " ", "\n", "׃", "־", "׀", "3", "2:5", "(ב)", "ס", "\u{200f}"]
  typed = choices.map(choice => Text(pieces[Int(choice) % pieces.size])).join("")
  verses = parse(typed) catch _ { return }
  expect parse(as_text(verses)) == verses
}

// Numbers 10:35 is between inverted nuns, and Deuteronomy 5:10 ends inside a qere's brackets.
test "a verse's number is read after a sign that's left over from the verse before" {
  expect numbers("(לד) המחנה׃ \u{5c6} (לה) ויהי") == ["34", "35"]
  expect words("(לד) המחנה׃ \u{5c6} (לה) ויהי") == ["המחנה׃", "ויהי"]
  expect numbers("5:10 [מצותי׃] 6:4 שמע") == ["5:10", "6:4"]
}

data Printed { skipped: Bool, style: u8, words: (u8, u8?), signs_after: (u8, u8), ends_line: Bool }

test "printed verses are read back with their numbers and words, whatever is between them" (
  first: Printed,
  rest: List<Printed>,
) {
  spellings: [Str] = ["אוֹר", "לא", "(הוצא)", "[היצא]", "yom"]
  signs: [Str] = ["", "]", "\u{5c6}", "\u{5c0}", "*", "ס", `{פ}`, "(ס)", "\u{200f}"]
  var text = "", expected = List<Verse>(), number = 0
  for verse in [first] + rest[..min(rest.size, 20)] {
    number += if verse.skipped { 2 } else { 1 }
    citations: [Text] = ["{number}", "{number}.", "({number})", "({hebrew_number(number)})"]
    var spoken = [some(verse.words.0), verse.words.1].filter_map(
      choice => Text(spellings[Int(try choice) % spellings.size])
    )
    spoken[spoken.size - 1] += "׃"
    (near, far) = verse.signs_after
    text += "{citations[Int(verse.style) % citations.size]} {spoken.join(" ")}"
    text += "{signs[Int(near) % signs.size]} {signs[Int(far) % signs.size]}"
    text += if verse.ends_line { "\n" } else { " " }
    expected.push(Verse { number: "{number}", words: spoken })
  }

  expect parse(text) == expected
}
