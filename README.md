# Where the Reading Stumbles

This is a web app for a bat mitzvah student, her tutor and her family. Everyone who hears her practice marks the words that she missed, and the app picks the three verses most worth repeating.

## Trying it

You need Stet, and Node 22.15 or later. This example takes just one account, since a tutor can report too.

1. Start the server from this folder, and open http://127.0.0.1:8081.

       stet run --watch

2. Choose "Create an account". Enter `tova@example.com`, the name `Tova` and a password of at least eight characters, and press "Join". The server prints a code in place of mailing it. Enter that, and press "Join" again.
3. Choose "Start a reading". Enter `Maya` as the student's name and `Bereshit` as the portion. Press "Try it with Genesis 1:1–8", and then "Start the reading". That sample has no trope marks, and hasn't been checked against a tikkun.
4. Choose "Report a hearing", and tick "I heard every verse".
5. Tap the first word of verse 1:1, which is the one on the right, and the first word of verse 1:4. Press "Melody", and tap the first word of verse 1:6. The foot of the form now says "8 verses, 3 slips". Press "Save report".
6. Choose "Progress". Those three words are shaded, and the screen says:

       Practice verses 1:4–1:6
       That covers 2 of 3 recent slips.

7. Press "Start practicing" to see just those verses, with their shades and then as they are in the scroll.

To bring in the student and her family, invite them by email under "People".

## How it works

A *reading* is one student's passage, with her tutor and her family listeners. There's no admin, since every role belongs to one reading.

A *report* is what one person says that they heard. They tick the verses, and *mark* each word whose pronunciation or melody *slipped*. Someone who can't judge melody marks only pronunciation. The form for a new report has a *flag* under each word that slipped last time, to remind them what to listen for.

When several people hear the same chanting, the student or the tutor starts a *run-through*, and all the reports on it count as one *hearing*. Any other report is a hearing by itself.

The student and the tutor see everything, and a listener sees only their own reports. Each word has a *shade* from 0 to 5, which counts how many of its last five hearings it went wrong in. Melody is judged by the last five hearings that could judge it, so an older slip of melody can keep a word shaded. A word that's wrong in both ways went wrong once for its shade, but has two slips when the verses are picked. A word has *cleared* once none of its slips still counts. NOTES.md has the rest of the rules.

A passage can be in Hebrew, in transliteration or in both. A verse runs from right to left just when more than half of its words have a Hebrew letter. Vowels, trope and punctuation aren't letters. All of its words follow that direction, on every screen. Only the box that the tutor types in is laid out by the browser's own rules.

## Limits

A passage can have up to 250 verses, of up to 80 words each. But 250 verses of 80 very long words can be refused as too large, when the reading is started or edited.

These can lose a mark:
- Unticking a verse drops its marks, and unticking "I heard every verse" drops them all, with no question and no undo.
- If a correction unticks a verse and comes back after a reload, saving it erases any mark that another device has saved in that verse since.
- Turning melody off drops the melody marks in a new report that isn't saved yet, and an edit of the passage drops unsaved marks on words that are gone. The first Save is stopped, but they have to be made again.
- Adding a missing word to a verse takes correcting or deleting every report on that verse first, and the tutor can only delete other people's.

These can mislead:
- Undoing a stray tap leaves its verse ticked, so it's saved as heard clean unless it's unticked too.
- A word that the tutor replaces with a different one keeps the old word's marks, with no warning. A move is taken for that too, if the letters of each word that moves change in the same save.
- A separate report is dated when it's saved, unless a time is entered, so an old draft counts as the newest hearing.
- Deleting a run-through makes each of its reports a hearing, which can clear a word early.
- If two run-throughs are started for one chanting, a slip that's reported in both counts twice.
- When a listener turns melody off, a word can show as cleared though nobody has heard it since. The Melody tab can also show a word as cleared whose melody nobody has judged.
- A listener's flags go by their own reports alone, so they miss what others marked, and can show what others have since heard clean.
- "As in the scroll" shows both a ketiv and its qere, with no brackets, though the scroll has only the first.
- On a device with no font that has trope marks, they're drawn as boxes that can hide the letters.
- A deleted reading's text can stay in the server's files and backups.

## What's proved

`stet prove` checks these promises for every possible input:
- Nothing that a listener looks up about a reading depends on anyone else's report in it.
- Nobody can report in another person's name, or change another person's report.
- A word is scored by the last five hearings that included it, and its melody by the last five that judged that.
- A run-through counts once, and a clean report on it never hides someone else's mark.
- Someone who says that they can't judge melody never counts toward a melody score.
- A word that slipped isn't called cleared until five later hearings have judged it.
- The verses to practice are the three in a row with the most slips that still count.

Those are about the server, and the reports that it has saved. What the screens show, that a report is saved as it was entered, and that the reply to a save gives nothing away, are only tested. The rest of this section has the details.

These gaps apply throughout:
- The proofs don't cover the page, and don't rule out a panic. They take Stet's word for who is signed in, and for how data is stored.
- Scores and flags are proved from the saved reports. That a report is saved as it was entered, with its author's melody answer at that time, is only tested.
- A mark belongs to a place in a verse, such as the third word of verse 2. That the same word is still there after an edit is only tested.

About every change to the saved data, even by code that's added later:
- Only its tutor changes or deletes a reading, invites people, or removes someone else.
- People join only by an invitation to the address in their profile, in the role that it names. Nobody sets someone else's name or address.
- Only the tutor and the listeners report, and only in their own names.
- Only its author changes a report, and only its author or the tutor deletes it.
- Only you say whether you can judge melody, and only while you're the tutor or a listener.
- A report covers at least one of the passage's verses, and marks only words in those that it covers.
- A verse that's been reported on keeps its number and its count of words.
- Only the student and the tutor start a run-through, in their own names. Nothing changes one, except to drop the verses that are no longer in the passage.
- Only the tutor deletes a run-through, or the student if it has no reports.
- A report that's saved in a run-through has that run-through's time, and is in the same reading.
- A deleted reading leaves no reports, run-throughs, people, invitations or melody answers in the app. Its text can stay in the server's files and backups.

The server also checks those rules as it runs. They say nothing of data that another release saved.

About making a report:
- The last check on a new or corrected report accepts it just when its marks fit the passage, its time isn't in the future, and it has melody marks only if melody was judged.
- That check loses no verse or mark, adds none, and keeps the run-through that was chosen.
- The step that swaps one run-through's ticks for another's drops no mark, no marked verse and no tick that a choice didn't make, and adds just the new choice's verses. That the form takes this step at the right times, and remembers which ticks a choice made, is only tested.
- Dividing a pasted passage never gives two verses the same number.

About who sees reports:
- A listener can open only their own reports, and the student and the tutor can open all of their reading's. Nothing else looks inside a report, except to check the rules above, to add up what each account has saved, and to find who has reported on a run-through.
- When a listener or a stranger asks about a reading or their own account, other people's reports and melody answers in that reading make no difference to the reply, even if it's a refusal. That covers all eleven of today's queries, which src/privacy.stet lists. It doesn't cover how long a reply takes, or the reply to a save.

About the scores and the verses to practice:
- The student and the tutor get them, and nobody else does.
- They're made from each of the reading's saved reports, once. A run-through's reports make one hearing, at its time, and one with no reports makes none. Any other report is a hearing by itself, including one whose run-through was deleted.
- Hearings go in the order that they were heard. Ties go by the id of the run-through or the separate report.
- A hearing includes a word if any of its reports covers that verse, and the word slipped, once for each kind, if any of them marks it.
- A word's pronunciation score is its slips in the last five hearings that included it.
- Its melody score is its slips in the last five hearings that judged its melody. A report has a say in that only if its author could judge melody then, and still says so.
- Each of those hearings comes with the names of everyone who had a say in it, and just the words that each marked.
- A word's shade is how often it went wrong in its last five hearings, or its melody score if that's more.
- It has cleared just when it once slipped, and no slip of either kind still counts.
- A verse's slips are those of its words, of both kinds. The pick is the earliest three verses in a row with the most, or all of a shorter passage. Nothing is picked just when no slip counts.

About what a score must never do:
- A word that slipped stays shaded, and isn't called cleared, until five later hearings have judged it for that kind of slip.
- One person's mark in any of the last five hearings keeps a word shaded, however many others reported the same hearing clean. For melody, that person has to be able to judge it.
- A word that went wrong in only one hearing has a shade of at most 1, and at most one slip of each kind, however many people marked it. If all the reports are on one run-through, there's at most one hearing.
- A hearing that leaves out a verse makes no difference to that verse's scores.
- The melody marks of someone who can't judge melody make no difference to any score. A word that has no other marks is never shaded or called cleared.
- Nor does such a person's hearing change a melody score, lighten a word below its melody shade, or clear a word whose melody slip still counts.
- Nor does their report change a melody score by joining a hearing that others have reported on.

About the flags:
- Everyone in the reading can ask for them, and nobody else can. A listener's go by just their own reports, and the tutor's and the student's by all of them.
- A word is flagged for a kind of slip just when someone marked that in the last hearing that judged its verse for it. If a run-through is given, and hasn't been deleted, only the hearings before it count. Someone who says that they can't judge melody gets no melody flags.
- Every flag is a mark in one of the reading's saved reports, and a listener's is one of their own marks.

## What's only tested

`stet test --scripts` runs the tests, and needs Chromium. They check these things, which no proof covers:
- That adding, correcting and deleting a report, or changing a melody answer, saves what was asked for, and that ids follow the order in which reports and run-throughs were made. src/history.tests plays drawn histories of those through the server, with run-throughs started, joined and deleted, people leaving, verses moving and restarts, and compares the progress and each person's lists and flags with a model.
- Which verses and time a new run-through gets, that every verse that's gone drops out of it, and that it stops no edit. When a report has to say which hearing it was, and the time of one that's moved out of a run-through.
- That a mutation's reply tells a listener nothing about someone else's new, corrected or deleted report, or their melody answer. The tests can't try the last step of resetting a password.
- That a stranger learns nothing else of a reading, and that a listener can't tell who else is invited. An id shows when it was made, and whether the server made another in the same millisecond.
- That the address in a profile is one that its owner confirmed, the limit of one student, the limit of one report each in a run-through, and the limit on what one account saves. The store also checks those four on every change.
- That an edit which moves a marked word is refused, and that one which respells it in its place is saved. src/passage_edits.tests draws edits to try, which also change the vowels, trope, punctuation, capitals and hyphens.
- That unsaved marks and the choice of run-through come back after a reload. That their first save is stopped if the passage or the melody answer has changed, and that none is saved in a run-through that has been deleted.
- That the first save is also stopped if a change elsewhere has dropped an unsaved mark, even one that's been changed back. src/unsaved_reports.tests draws such changes, with reloads and closed tabs.
- That a new choice of run-through replaces just the ticks that a choice made. src/choice_ticks.tests plays drawn choices, ticks, taps and reloads through both forms, and compares them with a model.
- That the form shows the flags for the run-through that's chosen, counts their words, and keeps them up to date, and that a correction has none. That a flag ticks no verse and isn't saved as a mark, so it changes no score.
- Which way a verse runs. src/verse_direction.tests checks drawn verses on each screen, and measures some in Chromium.
- That a report or a correction on the longest passage saves within ten seconds. test/long_report.py times that in Chromium, with a mark or two.
- That the example under "Trying it" gives what it says. src/readme.tests follows its steps.
- Dividing a passage, mail, and everything on the page, including how it draws the scores, stale screens, lost replies, races and a restart.

## Finding your way

Start at share/scoring.stet for the scores, src/progress.stet for how reports become hearings, src/reminders.stet for the flags, src/state.stet and src/change_rules.stet for the data and its rules, and src/access.stet for who may see and do what. share/scoring_rules.stet says what a score means, share/scoring_harms.stet what it must never do, and src/privacy.stet what stays secret. Most other files in src/ export what the screens in site/src/ call.

share/passage.stet reads a pasted passage, src/passage_edits.stet judges an edit of one, and share/verse_display.stet decides how a verse is shown. In site/src/, report_forms.stet has the two screens for reporting, report_fields.stet draws what they share, and report_draft.stet keeps track of unsaved marks. `Sheet.stop_if_changed_elsewhere` in src/reports.stet says when someone is asked to look again.

The page uses Stet's look, data table, dialogs, menus, tabs and toasts. It leaves out tooltips, since a phone can't hover, so a word's history opens in a dialog. It leaves out the range slider, since the verses that someone heard needn't be in one run, and a run-through's ends are easier to hit in two selects. It leaves out the combobox for earlier run-throughs, since that opens a phone's keyboard, and the one that's wanted is usually near the top of a plain select. A reading's sections are links and not tabs, so that each has an address. No font is included, so trope marks depend on the device's Hebrew fonts.

## Putting it online

Stet's pages are experimental, and `stet doc KNOWN.pages` lists their known bugs.

For a hosting service, run `stet release --verify --target x86_64-linux-gnu` and then `stet deploy docker`, which adds a Dockerfile and out/backup. Ship everything in out/, and give it these settings. `stet doc DEPLOY BACKUPS` has the rest.
- HOST=0.0.0.0 serves other machines, and PORT is 8080 by default. HOSTS lists the names that people call it by, separated by commas, such as notes.example.com or a router's nas.lan or nas.fritz.box. The server refuses any other, apart from an address or a local name such as localhost.
- STET_BEHIND_PROXY=https says that a proxy in front of it handles TLS. With no proxy, as on a local network, set it to `none`. Passwords and cookies then travel unencrypted.
- Anyone with an email address can join, and each account can save about 25 MB, all of which is kept in memory. Nothing limits how many accounts one person makes.
- DATA is the folder that it saves in, which has to be on a disk that lasts. After the first start, set DATA_THERE=1, so that it won't start empty if that disk is missing. Back it up with `out/backup --from FOLDER --to NEW_FOLDER`, and never with cp.
- A release from before run-throughs refuses data that has them, so going back to one takes a backup.
- SMTP is the mail relay's HOST:PORT, and SMTP_LOGIN is user:password@HOST if it needs a login. MAIL_FROM is the sender's address, and SITE_URL is where a mail's links lead. The server starts without these, but nobody can join until they're set. To try a build on your own machine, SMTP=log prints the mail.
