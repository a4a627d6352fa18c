// What the screens call a group of verses.
import ../../share/scoring { ScoredVerse }
import ../../src/run_throughs { ListedRunThrough }

pub fn name_of_pick(picked: [ScoredVerse]) -> Text {
  (first, last) = (picked[0].verse.number, picked[picked.size - 1].verse.number)
  if picked.size == 1 { "verse {first}" } else { "verses {first}–{last}" }
}

pub fn verses_of(row: ListedRunThrough) -> Text {
  if row.verse_numbers.is_empty() { "none left in the passage" } else { row.verses }
}
