# Reviews

Bugs 1 to 4 below have been fixed, and so have the ticks that a wrong choice of run-through left. The owner kept the answers to the other questions, which NOTES.md has under "Decided".

## 2027-01-08, at c600361

**Tried on the built server:** a stranger and a listener on each query about a reading, twelve reports on one run-through at once, repeated deletions, a kill and a restart, odd addresses and years, and 250 verses of 80 words with 365 run-throughs of three reports each (progress took 0.8 s, and flags 0.1 s). **Tried through the page:** leaving, reloading, going offline, double clicks, two readings, two devices correcting one report, a removal or an edit of the passage under an open form, random steps, a phone's width, and what reaches a listener's open page when someone else reports (nothing). I also read some 25 pasted passages with different numbering and signs. I found no wrong score, pick or flag for the saved marks, no leak and no panic.

Tova is the tutor, and Ruth is a listener who can judge melody.

### Bugs, worst first

**1. An edit that moves a word past a sof pasuq, a maqaf or a period is accepted, and its marks land on another word.**
- Input: Tova enters `ויאמר אלהים אור יהי׃`, with the last two words in the wrong order. Ruth reports that verse, and marks `אור`. Tova edits it to `ויאמר אלהים יהי אור׃`, and saves.
- Right answer: the edit is refused, as it is when neither version has the `׃`. NOTES.md says that "no edit moves one of its words, so that marks stay on their words". No word was respelled.
- What it did: it saved with no warning. Progress then shades `יהי`, which nobody marked, and shows `אור` as clean.
- The same happens with `וחשך פני־על תהום׃` edited to `וחשך על־פני תהום׃`, where the shade and the flag go from `פני` to `על`, and with `Vayomer Elohim or yehi.` edited to `Vayomer Elohim yehi or.`, where the shade goes from `or` to `yehi`.

**2. Turning melody off and on again erases unsaved melody marks, and the report is saved without asking.**
- Input: in a new report, Ruth marks one word for pronunciation and two for melody, so the form says "3 slips". In another tab she turns "I can judge melody" off, and a few seconds later on again. She goes back to the form, and presses Save. One tab does it too, if she opens the form between the two changes.
- Right answer: her three marks are saved, or the first Save is stopped. NOTES.md says that if "their melody answer changes after someone has begun to mark, they're asked to look again before it's saved".
- What it did: both melody marks vanished with no message, and the first press said "Your report is saved". It has 0 melody slips, so it counts as a clean hearing of the melody for the two words that she marked.

### For the owner to decide

I saw each of these. None breaks a written rule, but each could hurt someone.
- **Choosing the wrong run-through first leaves its verses ticked.** Ruth taps one of 1–6, then the one that she meant, of 1–2, and saves. Her report covers 1–6, so 3–6 get a clean hearing that never happened. Should ticks that she hasn't touched follow her new choice?
- **Deleting run-throughs can clear a word.** Three people report on each of two run-throughs, and Ruth marks a word in the first, so it's 1 of 2. Once Tova deletes both, the five clean reports after Ruth's are five hearings, and the word is "cleared". The dialog says that they become separate, but not that scores change.
- **The student and the tutor can each start a run-through for the same chanting.** The form then offers two choices that read the same. If Ruth and Tova pick different ones, one slip has a shade of 2.
- **"As in the scroll" shows both a ketiv and its qere.** Genesis 8:17, pasted with `(הוצא) [הַיְצֵא]`, becomes `הוצא היצא` with no brackets, so the student practices from a word that the scroll doesn't have.
- **A listener isn't reminded of what others marked,** which is the open question in NOTES.md. After Tova and Ruth mark words, a third listener's form has no flags.
- **A replaced word keeps the old word's marks,** as NOTES.md decides. After `a1 a2 a3` is replaced by `x y z`, `y` is shaded, and Tova isn't warned.
- **A correction that comes back after a reload can erase a newer mark.** Ruth unticks verse 2 without saving, and on another device saves a mark in verse 2. She reloads the first and saves, and that mark is gone. Without the reload, she's stopped and asked.
- **A deleted reading's text stays on disk.** It was still in the data folder's files after the deletion and a clean stop.

## 2027-01-08, second review, at 6effac3

This looked where the first didn't, mostly by driving the built server's page in Chromium. Bugs 1 and 2 are still open, so the numbers carry on from those.

**Tried in Chromium:** verses that mix scripts, time zones and clock changes, a half-entered time, one draft in two tabs (on localhost and on plain http), two people on one device, a session that ends under a form, resetting a password, a list that changes under a Delete dialog, sorting 60 reports, high contrast, the names that a screen reader gets, and the largest passages. **Tried otherwise:** a mail relay that refuses, stalls or is down across a restart, data from before run-throughs, and two minutes of lost replies to a report and to a new run-through. I found no wrong score, no leak, no double save and no panic. I didn't try a real phone, another browser or out/backup.

### Bugs, worst first

**3. A transliterated verse is shown backwards if it has any Hebrew character, even a sof pasuq.**
- Input: Tova enters `Vayomer Elohim yehi or׃`. The form invites this: "Paste the Hebrew or a transliteration. A verse ends with its line, or at a sof pasuq."
- Right answer: it reads from left to right, as `Vayomer Elohim yehi or`, which it does without the `׃`.
- What it did: from left to right it reads `or yehi Elohim Vayomer`. That's so in the preview, the passage, the report form, the progress and the practice screen.
- The same happens with the divine name left in Hebrew, as in `Vayedaber יהוה el Moshe lemor`, with a maqaf or a paseq, and with trope marks on Latin letters. It goes verse by verse, so one verse can be backwards among others that aren't.

**4. On a very long passage, "Save report" freezes the page, and on the longest it can't save at all.**
- Input: Tova enters 250 verses of 80 words, which NOTES.md allows. In a new report she ticks "I heard every verse", taps one word and presses Save.
- Right answer: it's saved in a second or so. The server accepts a report of that size when it's sent directly.
- What it did: the page froze for over a minute, and then said "That wasn't saved, because the server can't be reached", though the server was up. A second press did the same. The marks stayed in the form.
- No real portion is that long, and an ordinary aliyah is fine. But the longest real ones are affected on a slow device, for which Chromium's CPU throttling stands in here:

| Verses × words | CPU | From pressing Save |
|-|-|-|
| 30 × 12 | 6 times slower | saved in 0.8 s |
| 146 × 13, a long portion | full speed, and 4 times slower | saved in 1 s, and in 4.5 s |
| 244 × 12, the longest double portion | full speed, 4 and 6 times slower | saved in 2.6 s, 11 s and 27 s |
| 244 × 12 | 8 times slower | not saved, after over 50 s, twice |
| 250 × 60 | full speed | not saved, after 38 s, twice |

### For the owner to decide

I saw each of these. None breaks a written rule, but each could hurt someone.
- **A stray tap leaves a clean hearing.** Ruth hears only verse 1, taps a word in verse 6 by mistake, and taps it again to undo that. Verse 6 stays ticked, and is saved as heard clean.
- **Unticking "I heard every verse" erases every mark,** with no question and no undo. Ruth marks two words, ticks that box by mistake and unticks it, and has 0 verses and 0 slips.
- **One listener's melody switch can make a word "cleared".** A word slips in pronunciation, Ben (who can't judge melody) hears it clean five times, and then Ruth marks its melody. When Ruth turns melody off, it goes from "Trouble spots" to "Cleared", though nobody has heard it since.
- **An old draft counts as the newest hearing,** as NOTES.md decides. Tova ticks verse 1 and closes the tab, and Ruth then reports a slip in it. When Tova comes back and saves, that word loses its flag. The notice says "earlier", but not when.
- **A missing word can't be added once its verse has a report.** The only way is to correct or delete every report on that verse, and the tutor can only delete other people's. The refusal doesn't say so.
- **Without a font that has trope marks, they're drawn as boxes that hide the letters.** `וַיֹּ֥אמֶר אֱלֹהִ֖ים יְהִ֣י א֑וֹר` was unreadable on the Linux machine that I used. README.md names this gap. The sample has no trope, so trying it doesn't show the problem.
- **The Melody tab shows a word as cleared whose melody nobody has judged,** if its pronunciation has cleared. The margin does say "Melody not judged".
