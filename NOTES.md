# Notes

README.md explains the words that are used here, how the scores and flags are worked out, and the app's limits.

## Rules that must always hold

Who may see what:
- A family listener sees the passage, each run-through's time and verses, and their own reports. They learn nothing of anyone else's report, not even that there is one. So they don't see the shading or the picked verses, and their flags go by their own reports alone.
- The student and the tutor see everything in their reading.
- Nobody else sees anything of a reading. Someone who is invited sees only its title, and the student's and the tutor's names.

Who may do what:
- Anyone with an account can start a reading, and is then its tutor. A reading has one tutor, and at most one student.
- Only the tutor changes the passage, invites people, removes others or deletes the reading.
- Nobody joins a reading without an invitation to their own address, or in another role than it names. An address is only theirs once they've confirmed it.
- Only the tutor and the listeners report, and only in their own names.
- Only its author changes a report. Only its author or the tutor deletes it.
- Only the student or the tutor starts a run-through, and nobody edits one. The tutor can delete any, and the student one that has no reports.
- Only you say whether you can judge melody, and only while you're the tutor or a listener.

What counts:
- A report covers at least one verse of the passage, and marks only words in the verses that it covers.
- A verse that someone has reported on keeps its number and its count of words, and no edit moves one of its words, so that a mark stays on its word, whatever signs or vowels the edit changes.
- Each person has at most one report in a run-through, and it has the run-through's time.
- However many people report on a run-through, it counts once, and one person's clean report never hides another's mark. With no reports, it isn't a hearing.
- A word is judged only by hearings that included it, and by the last five of those.
- A report counts toward melody only if its author could judge melody when they made it, and still says so. No other report changes a melody score, for better or for worse, even by sharing a run-through with one that counts. A new answer erases no saved mark, so a wrong one can be taken back.
- The verses to practice are the three in a row with the most slips that still count.
- A word has cleared when it once slipped, and no slip of either kind still counts.
- A flag is only a reminder, and always comes from a mark that's still saved. It ticks no verse, is never saved as a mark, and changes no score.

Unsaved marks:
- If a change elsewhere drops an unsaved mark, its author is asked to look again before the report is saved.
- Changing the choice of run-through never drops a mark, or a tick that was made by hand.

## Other rules

People:
- A tutor starts out able to judge melody. A listener is asked when they accept.
- Listeners don't see who else is in the reading, apart from the student and the tutor.
- Someone who leaves or is removed loses all access, but their reports stay and still count, and so do the run-throughs that they started.
- An address with a slash or with letters outside ASCII can have an account, but can't be invited.
- An invitation lasts until it's answered or withdrawn. Inviting the same address again mails it again, and a tutor can send 40 invitations a day, in UTC.
- An account's 25 MB is for its readings, its reports and the run-throughs that it started. That's over a hundred of the longest portions, or some ten thousand ordinary reports. After that it has to delete some before it adds more.

The passage:
- Words that a maqaf joins are marked separately. A paseq joins the word before it, and paragraph signs are dropped.
- A verse can be numbered as 12:3, 3 or (ג), though (ס) and (פ) are taken for paragraph signs.
- The tutor can respell a word that has marks, or swap a whole verse for one with as many words, such as a transliteration for the Hebrew. The marks stay in their places.
- An edit is taken for a move if a word leaves its place and turns up in a new one in the same save, either as it was spelled or with the same letters. Vowels, trope, accents, punctuation, digits and capitals make no difference to its letters. It can also turn up as a part of a hyphenated word, and a hyphenated word has turned up if all of its parts have.
- The tutor may renumber a verse that nobody has reported on, even while someone is marking it. Their unsaved marks in it are dropped, or stay with whichever verse now has its number.

Run-throughs:
- A run-through is of the verses from its first to its last, as the passage stood when it was started. Its time is then, unless an earlier one is entered. They're listed newest first.
- A run-through never stops an edit of the passage. A verse number that's gone drops out of it for good, even if a later verse gets that number. One that has lost every verse stays, and can still be chosen.
- A new report has to say which run-through it was, or that it was separate, if one that its author hasn't reported on has a time in the last 24 hours. Otherwise it's separate unless they choose one. The form shows the newest three, and has the rest in a list.
- A second report in a run-through is refused, and its author is told to correct the first.
- A correction can move a report into or out of a run-through. One that's moved out keeps its time, unless another is entered.
- When a run-through is deleted, its reports stay, with their time, as separate hearings. So a correction of one that's already open is stopped just once. Any other form that has chosen it can't be saved until they choose again, and meanwhile has the same flags as with no choice.

The report form:
- Marking a word ticks its verse. Only what's ticked counts, even outside the run-through's verses.
- Choosing a run-through ticks its verses, if none is ticked yet. Until a box is then changed by hand, each new choice replaces those ticks with its own verses, or with none for a separate hearing. A verse with a mark stays ticked, and so does one that a tap on a word ticked.
- If the passage or their melody answer changes after someone has begun to mark, they're asked to look again before it's saved. An answer that's changed back only stops them if it cost them a mark.
- Unsaved marks and the choice of run-through stay on the device, so the form's rules hold after a reload too.
- A report that was made without judging melody can't be given melody marks later.
- Reports can still be made once the date of the service has passed.

Flags:
- A flag shows its kind, looks unlike a mark even without color, and is read out by a screen reader. It shows whichever pen is in hand. Tapping its word marks that as usual, and the flag stays. The form for a correction has none.
- A line above the passage explains the flags and counts the flagged words, each once. With none, there's no line.
- An open form's flags follow the saved reports, and a time that's entered for a separate hearing makes no difference to them. After a new choice the form shows none until the right ones have come, and can be saved meanwhile.

Progress:
- Hearings that have the same time are ordered by when the run-through was started, or the separate report was first saved.
- Verses are "in a row" when they're next to each other in the passage, whatever their numbers.
- A verse that nobody has heard, or judged for melody, says so.
- A word's history has a line for each hearing that counts, which names who marked the word and who heard it clean.
