# Reviews

## 2027-01-08, at c600361

**Tried on the built server:** a stranger and a listener on each query about a reading, twelve reports on one run-through at once, repeated deletions, a kill and a restart, odd addresses and years, and 250 verses of 80 words with 365 run-throughs of three reports each (progress took 0.8 s, and flags 0.1 s). **Tried through the page:** leaving, reloading, going offline, double clicks, two readings, two devices correcting one report, a removal or an edit of the passage under an open form, random steps, a phone's width, and what reaches a listener's open page when someone else reports (nothing). I also read some 25 pasted passages with different numbering and signs. I found no wrong score, pick or flag for the saved marks, no leak and no panic.

Tova is the tutor, and Ruth is a listener who can judge melody.

### Bugs, worst first

**1. An edit that moves a word past a sof pasuq, a maqaf or a period is accepted, and its marks land on another word.**
- Input: Tova enters `ויאמר אלהים אור יהי׃`, with the last two words in the wrong order. Ruth reports that verse, and marks `אור`. Tova edits it to `ויאמר אלהים יהי אור׃`, and saves.
- Right answer: the edit is refused, as it is when neither version has the `׃`. NOTES.md says that "no edit moves one of its words, so that marks stay on their words". No word was respelled.
- What it did: it saved with no warning. Progress then shades `יהי`, which nobody marked, and shows `אור` as clean.
- The same happens with `וחשך פני־על תהום׃` edited to `וחשך על־פני תהום׃`, where the shade and the flag go from `פני` to `על`, and with `Vayomer Elohim or yehi.` edited to `Vayomer Elohim yehi or.`, where the shade goes from `or` to `yehi`.

**2. Turning melody off and on again erases unsaved melody marks, and the report is saved without asking.**
- Input: in a new report, Ruth marks one word for pronunciation and two for melody, so the form says "3 slips". In another tab she turns "I can judge melody" off, and a few seconds later on again. She goes back to the form, and presses Save. One tab does it too, if she opens the form between the two changes.
- Right answer: her three marks are saved, or the first Save is stopped. NOTES.md says that if "their melody answer changes after someone has begun to mark, they're asked to look again before it's saved".
- What it did: both melody marks vanished with no message, and the first press said "Your report is saved". It has 0 melody slips, so it counts as a clean hearing of the melody for the two words that she marked.

### For the owner to decide

I saw each of these. None breaks a written rule, but each could hurt someone.
- **Choosing the wrong run-through first leaves its verses ticked.** Ruth taps one of 1–6, then the one that she meant, of 1–2, and saves. Her report covers 1–6, so 3–6 get a clean hearing that never happened. Should ticks that she hasn't touched follow her new choice?
- **Deleting run-throughs can clear a word.** Three people report on each of two run-throughs, and Ruth marks a word in the first, so it's 1 of 2. Once Tova deletes both, the five clean reports after Ruth's are five hearings, and the word is "cleared". The dialog says that they become separate, but not that scores change.
- **The student and the tutor can each start a run-through for the same chanting.** The form then offers two choices that read the same. If Ruth and Tova pick different ones, one slip has a shade of 2.
- **"As in the scroll" shows both a ketiv and its qere.** Genesis 8:17, pasted with `(הוצא) [הַיְצֵא]`, becomes `הוצא היצא` with no brackets, so the student practices from a word that the scroll doesn't have.
- **A listener isn't reminded of what others marked,** which is the open question in NOTES.md. After Tova and Ruth mark words, a third listener's form has no flags.
- **A replaced word keeps the old word's marks,** as NOTES.md decides. After `a1 a2 a3` is replaced by `x y z`, `y` is shaded, and Tova isn't warned.
- **A correction that comes back after a reload can erase a newer mark.** Ruth unticks verse 2 without saving, and on another device saves a mark in verse 2. She reloads the first and saves, and that mark is gone. Without the reload, she's stopped and asked.
- **A deleted reading's text stays on disk.** It was still in the data folder's files after the deletion and a clean stop.
