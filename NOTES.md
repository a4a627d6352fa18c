# Notes

A *reading* is one student's passage, with her tutor and her family listeners. A *report* is what one person says that they heard. A *run-through* is one chanting that several people can report on. A *hearing* is all of a run-through's reports together, or any other report by itself. A *flag* is a reminder, in the form for a new report, that a word slipped last time.

## Open questions

There are none. The earlier ones are under "Decided", at the end.

## Rules that must always hold

Who may see what:
- A family listener sees the passage, each run-through's time and verses, and their own reports. They learn nothing of anyone else's report, not even that there is one, so their flags go by their own reports alone.
- The student and the tutor see everything in their reading.
- Nobody else sees anything of a reading. Someone who is invited sees only its title, and the student's and the tutor's names.

Who may do what:
- Anyone with an account can start a reading, and is then its tutor. A reading has one tutor, and at most one student.
- Only the tutor changes the passage, invites people, removes others or deletes the reading.
- Nobody joins a reading without an invitation to their own address, or in another role than it names. An address is only theirs once they've confirmed it.
- Only the tutor and the listeners report, and only in their own names.
- Only its author changes a report. Only its author or the tutor deletes it.
- Only the student or the tutor starts a run-through, and nobody edits one. The tutor can delete any, and the student one that has no reports.
- Only you say whether you can judge melody, and only while you're the tutor or a listener.

What counts:
- A report covers at least one verse of the passage, and marks only words in the verses that it covers.
- A verse that someone has reported on keeps its number and its count of words, and no edit moves one of its words, so that a mark stays on its word, whatever signs or vowels the edit changes.
- Each person has at most one report in a run-through, and it has the run-through's time.
- However many people report on a run-through, it counts once, and one person's clean report never hides another's mark. With no reports, it isn't a hearing.
- A word is judged only by hearings that included it, and by the last five of those.
- A listener who says that they can't judge melody never counts toward a melody score, for better or for worse, even by sharing a run-through with someone who can.
- The verses to practice are the three in a row with the most slips that still count.
- A word has cleared when it once slipped, and no slip of either kind still counts.
- A flag is only a reminder. It ticks no verse, is never saved as a mark, and changes no score.
- Every flag comes from a mark that's still saved.

Unsaved marks:
- If a change elsewhere drops an unsaved mark, its author is asked to look again before the report is saved.
- Changing the choice of run-through never drops a mark, or a tick that was made by hand.

## Other rules

- Hearings are ordered by when they were heard, and then by when the run-through was started or the separate report was first saved. None can be in the future.
- A run-through is of the verses from its first to its last, as the passage stood when it was started. Its time is then, unless an earlier one is entered. They're listed newest first.
- A run-through includes a word if any of its reports covers that verse, and the word slipped, once for each kind, if any of them marks it. For melody, only the reports that count toward melody have a say.
- A word's history has a line for each hearing that counts, which names who marked the word and who heard it clean.
- A new report has to say which run-through it was, or that it was separate, if one that its author hasn't reported on has a time in the last 24 hours. Otherwise it's separate unless they choose one. The form shows the newest three, and has the rest in a list.
- Choosing a run-through ticks its verses, if none is ticked yet. Until a box is then changed by hand, each new choice replaces those ticks with its own verses, or with none for a separate hearing, even after a reload. A verse with a mark stays ticked, and so does one that a tap on a word ticked. Only what's ticked counts, even outside the run-through's verses.
- A second report in a run-through is refused, and its author is told to correct the first.
- A correction can move a report into or out of a run-through. One that's moved out keeps its time, unless another is entered.
- The choice is kept with unsaved marks. If that run-through has been deleted, the save is stopped until they choose again, and that choice replaces its ticks as any other would. A report that was already in it has become separate, so an open correction of that is stopped just once, and one that's opened afterward isn't.
- A deleted run-through's reports stay, with their time, as separate hearings. Run-throughs stay if the student leaves, and go when the reading is deleted.
- A run-through never stops an edit of the passage. A verse number that's gone drops out of it for good, even if a later verse gets that number, and one that has lost every verse stays.
- If several runs of verses tie, the earliest is picked. A passage of under three verses is picked whole, and nothing is picked when no slip counts.
- Verses are "in a row" when they're next to each other in the passage, whatever their numbers.
- Someone who leaves or is removed loses all access, but their reports stay and still count.
- A shade is a count of hearings from 0 to 5, and not a share of them. A verse that nobody has heard, or judged for melody, says so.
- A word is flagged for pronunciation if that slipped in the last hearing that included its verse, and for melody if that slipped in the last hearing that judged its verse's melody. Someone who is marking pronunciation only gets no melody flags, and anyone else gets both kinds, whichever pen they hold.
- Once a run-through is chosen, flags go by the hearings that come before it in the usual order. One that's been deleted is the same as no choice, and a time entered for a separate hearing makes no difference.
- A flag shows its kind, looks unlike a mark even without color, and is read out by a screen reader. Tapping its word marks that as usual, and the flag stays. The form for a correction has none.
- A line above the passage explains the flags and counts the flagged words, each once. With none, there's no line.
- An open form's flags follow the saved reports. After a new choice it shows none until the right ones have come, and can be saved meanwhile.
- Marking a word ticks its verse, and unticking a verse drops its marks.
- If the passage or their melody answer changes after someone has begun to mark, they're asked to look again before it's saved. An answer that's changed back only stops them if it cost them a mark, which doesn't come back. Unsaved marks stay on the device, so all that holds after a reload too.
- A report that was made without judging melody can't be given melody marks later.
- A tutor starts out able to judge melody. A listener is asked when they accept.
- Words that a maqaf joins are marked separately. A paseq joins the word before it, and paragraph signs are dropped.
- A verse can be numbered as 12:3, 3 or (ג), though (ס) and (פ) are taken for paragraph signs. A passage has up to 250 verses, of up to 80 words each. A report or a correction on the longest saves within ten seconds.
- The tutor can respell a word that has marks, and the marks stay with it. An edit is taken for a move, and refused, if a word leaves its place and turns up in a new one in the same save, either as it was spelled or with the same letters. Vowels, trope, accents, punctuation, digits and capitals make no difference to its letters. It can also turn up as a part of a hyphenated word, and a hyphenated word has turned up if all of its parts have.
- Listeners don't see who else is in the reading, apart from the student and the tutor.
- An address with a slash or with letters outside ASCII can have an account, but can't be invited.
- An invitation lasts until it's answered or withdrawn. Inviting the same address again mails it again, and a tutor can send 40 invitations a day, in UTC.
- One account's readings, reports and the run-throughs that it started can take up to about 25 MB, which is over a hundred of the longest portions, or some ten thousand ordinary reports. After that it has to delete some before it adds more.
- Reports can still be made once the date of the service has passed.

### Decided

- Anyone may make an account and start a reading. Each account's data and invitations are limited, but the number of accounts isn't.
- A marked word that the tutor replaces with a different one is taken for a respelling, and keeps its marks, even if the whole verse is replaced by one with as many words. That lets a transliteration be swapped for the Hebrew.
- The tutor may renumber a verse that nobody has reported on, even while someone is marking it. Their unsaved marks in it are dropped, or stay with whichever verse now has its number, and they're told when they press Save.
- A separate report is dated when it's saved, unless a time is entered, even if it was begun on another day.
- A melody score is from the word's last five hearings by people who can judge melody. A word's shade is never lighter than its melody shade, so it can be shaded though its last five hearings were clean. The two aren't added, so an older melody slip and a newer slip of pronunciation make a shade of 1, though both count toward the pick.
- A report counts toward melody only if its listener could judge melody when they made it, and still says so. Nothing is erased, so a wrong answer can be taken back.
- A word that's wrong in both ways went wrong once, for its shade. It's two slips when verses are picked.
- Listeners don't see the shading or the picked verses, since those give away other people's reports.
- A listener's flags go by their own reports alone. So they have none until they've reported, and keep one that others have since heard clean.
- Undoing a tap leaves its verse ticked. Unticking "I heard every verse" drops every mark, with no question.
- A correction that comes back after a reload is saved without asking, even if a verse that it unticks has since been marked on another device.
- Deleting a run-through makes each of its reports a hearing, even if that clears a word.
- Two run-throughs for one chanting are two hearings.
- Turning melody off can clear a word whose only slip that counts was that person's melody mark.
- The Melody tab shows a word as cleared once it has cleared, even if nobody has judged its melody.
- A word can't be added to a verse that has a report, until each report on that verse is corrected or deleted.
- "As in the scroll" shows both a ketiv and its qere.
- No font is included for trope marks.
- A deleted reading's text may stay in the server's files.
