// What the report form does to its draft as someone ticks, taps and chooses, and as things change
// elsewhere. `Sheet` in src/reports.stet says what the draft remembers, and when that stops a Save.
import calls { CallError }
import editing { Draft }
import ../../share/marks { Marks, Slip }
import ../../src/readings { Basis, OpenReading }
import ../../src/reports { Sheet }

pub fn marks_in(draft: Draft<Sheet>) -> Marks { draft.entry.marks.value() else Marks {} }

// ## Whose each tick is

// Once they change a box, every tick is their own. A tap on a word goes straight to `set_marks`, so
// any tick that it adds is their own, and the rest still follow their choice.
pub fn tick_by_hand(edit draft: Draft<Sheet>, basis: Basis, new_marks: Marks) {
  draft.ticked_by_choice.set(none)
  set_marks(edit draft, basis, new_marks)
}

// A choice of hearing ticks its verses if none is ticked yet, or in place of the last choice's.
pub fn follow_choice(edit draft: Draft<Sheet>, reading: OpenReading, chosen: [Text]) {
  (marked, earlier) = (marks_in(draft), draft.ticked_by_choice.value())
  is_first_to_tick = marked.verses.is_empty() and not chosen.is_empty()
  if earlier is none and not is_first_to_tick { return }
  (new_marks, by_choice) = marked.after_choice(earlier else [], chosen)
  draft.ticked_by_choice.set(by_choice)
  set_marks(edit draft, reading.basis, new_marks.tidied(reading.verses))
}

// ## Being asked to look again

// Their first tick or tap records the basis, so a Save is stopped if that then changes.
pub fn set_marks(edit draft: Draft<Sheet>, basis: Basis, new_marks: Marks) {
  if draft.marked_on.value() is none { draft.marked_on.set(basis) }
  draft.entry.marks.set(new_marks)
}

// A change elsewhere may leave a mark that can't be seen or undone. Dropping one that isn't `saved`
// stops the next Save.
pub fn keep_only(edit draft: Draft<Sheet>, possible: Marks, saved: [Slip]) {
  kept_or_saved = Set.of(possible.slips + saved)
  if not marks_in(draft).slips.all(slip => kept_or_saved.has(slip)) {
    draft.has_lost_marks.set(true)
  }

  draft.entry.marks.set(possible)
}

// Whether a refusal has asked them to look again. The change may have come with the refusal, so
// this first waits for the draw at which the form drops any marks for it.
pub fn was_asked(refusal: CallError) -> Bool {
  if refusal.code != "changed_elsewhere" { return false }
  await next_draw()
  true
}

// They've been asked once, so this clears both reasons to stop, and the next press saves.
pub fn note_asked(edit draft: Draft<Sheet>, basis: Basis) {
  draft.marked_on.set(basis)
  draft.has_lost_marks.set(false)
}
