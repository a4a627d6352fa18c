# Notes

A *reading* is one student's passage, with her tutor and her family listeners. A *report* is what one person says about one hearing.

## Open questions

Each has the answer that the app gives today.

- **May anyone make an account and start a reading?** Yes. Each account's data and invitations are limited, but someone who makes many accounts could still fill the server, or have it mail strangers the 200 characters of their own name and a student's. The alternative is that only approved tutors start readings.
- **What if the tutor replaces a marked word with a different one?** It's taken for a respelling, and keeps its marks, even if the whole verse is replaced by a new one with as many words. That lets a transliteration be swapped for the Hebrew. The alternative is to ask the tutor whether to keep them.
- **What if the tutor renumbers a verse while someone is marking it?** If nobody has reported on it yet, that's allowed, and their unsaved marks in it are dropped, or stay with whichever verse now has its number. They're only told when they press Save. The alternative is to give verses ids that outlast their numbers.
- **When was a report heard, if it was begun one day and saved on another?** When it was saved, unless they enter a time, so it can count as newer than hearings that came after it. The alternative is the time of the first tap.
- **Do two people who hear the same run-through make one hearing or two?** Two. Each report is a hearing.
- **Which five hearings make a melody score?** The last five of that word by people who can judge melody. Otherwise five hearings by someone who can't would wipe out a melody problem that nobody has heard her fix. For the same reason, a word's overall shade is never lighter than its melody shade, so it can be shaded though its last five hearings were clean, which the brief doesn't say. The two aren't added, so a melody slip from before the last five hearings and a newer slip of pronunciation make a shade of 1, though both count toward the pick.
- **What if someone changes their answer about melody?** A report counts toward melody only if its listener could judge melody when they made it, and still says so. Nothing is erased, so a wrong answer can be taken back.
- **Is a word that's wrong in both ways one slip or two?** It went wrong once, for its shade. It's two slips when verses are picked.
- **May listeners see the shading and the picked verses?** No, since those give away other people's reports.

## Rules that must always hold

Who may see what:
- A family listener sees the passage and their own reports, and nothing that comes from anyone else's.
- The student and the tutor see everything in their reading.
- Nobody else sees anything of a reading. Someone who is invited sees only its title, and the student's and the tutor's names.

Who may do what:
- Anyone with an account can start a reading, and is then its tutor. A reading has one tutor, and at most one student.
- Only the tutor changes the passage, invites people, removes others or deletes the reading.
- Nobody joins a reading without an invitation to their own address, or in another role than it names. An address is only theirs once they've confirmed it.
- Only the tutor and the listeners report, and only in their own names.
- Only its author changes a report. Only its author or the tutor deletes it.
- Only you say whether you can judge melody, and only while you're the tutor or a listener.

What counts:
- A report covers at least one verse of the passage, and marks only words in the verses that it covers.
- A verse that someone has reported on keeps its number and its count of words, and no edit moves one of its words, so that marks stay on their words.
- A word is judged only by hearings that included it, and by the last five of those.
- A listener who says that they can't judge melody never counts toward a melody score, for better or for worse.
- The verses to practice are the three in a row with the most slips that still count.
- A word has cleared when it once slipped, and no slip of either kind still counts.

## Other rules

- Hearings are ordered by when they were heard, and then by when they were reported. None can be in the future.
- If several runs of verses tie, the earliest is picked. A passage of under three verses is picked whole, and nothing is picked when no slip counts.
- Verses are "in a row" when they're next to each other in the passage, whatever their numbers.
- Someone who leaves or is removed loses all access, but their reports stay and still count.
- A shade is a count of hearings from 0 to 5, and not a share of them. A verse that nobody has heard, or judged for melody, says so.
- Marking a word ticks its verse, and unticking a verse drops its marks.
- If the passage or their melody answer changes after someone has begun to mark, they're asked to look again before it's saved. Unsaved marks stay on the device, so that holds after a reload too.
- A report that was made without judging melody can't be given melody marks later.
- A tutor starts out able to judge melody. A listener is asked when they accept.
- Words that a maqaf joins are marked separately. A paseq joins the word before it, and paragraph signs are dropped.
- A verse can be numbered as 12:3, 3 or (ג), though (ס) and (פ) are taken for paragraph signs. A passage has up to 250 verses, of up to 80 words each.
- The tutor can respell a word that has marks, and the marks stay with it. An edit is taken for a move, and refused, if the old spelling turns up in a new place in the same save.
- Listeners don't see who else is in the reading, apart from the student and the tutor.
- An address with a slash or with letters outside ASCII can have an account, but can't be invited.
- An invitation lasts until it's answered or withdrawn. Inviting the same address again mails it again, and a tutor can send 40 invitations a day, in UTC.
- One account's readings and reports can take up to about 25 MB, which is over a hundred of the longest portions, or some ten thousand ordinary reports. After that it has to delete some before it adds more.
- Reports can still be made once the date of the service has passed.
