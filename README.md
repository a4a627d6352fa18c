# Where the Reading Stumbles

Everyone who hears a bat mitzvah student practice marks the words she missed, and the app picks the three verses most worth repeating.

A tutor pastes in the passage, and invites the student and her family by email. Listeners tick the verses that they heard, and tap the words where the pronunciation or the melody slipped. The student and the tutor see the text shaded by its last five hearings, the verses to practice, and the old trouble spots that have cleared. NOTES.md has the rules, and the questions that the brief leaves open.

    stet run --watch    # serves it at http://127.0.0.1:8081, and needs Node 22.15 or later
    stet prove
    stet test --scripts

Create an account with the code that `stet run` prints in place of mail, and choose "Start a reading". That form offers Genesis 1:1–8 to try, which has no trope marks and hasn't been checked against a tikkun. There's no admin, since every role belongs to one reading.

## What's proved

For every mutation, including any that's added later:
- Only its tutor changes or deletes a reading, invites people, or removes someone else.
- People join only by an invitation to their own address, in the role that it names.
- Only the tutor and the listeners report, and only in their own names.
- Only its author changes a report, and only its author or the tutor deletes it.
- Only you say whether you can judge melody.

About who sees reports:
- A query or a mutation can look inside a saved report through only one function. That gives a listener just their own, and the student and the tutor all of their reading's.

About the scores, given a list of hearings:
- A hearing that leaves out a verse makes no difference to that verse's scores.
- A hearing by someone who can't judge melody makes no difference to any melody score, and a report is treated as such a hearing whenever its author says that they can't.
- No three verses in a row have more slips than the three that are picked, and nothing is picked only when there are no slips. Counting each verse's slips is only tested.
- A word that has cleared has no slip in either of its scores.

## What's only tested

- Four more rules are checked on every change: that marks fit the passage, that a heard verse keeps its shape, that a deleted reading leaves no reports or people behind, and that nobody sets another's name or address.
- That no reply tells a listener about someone else's report, or a stranger about a reading. Ids begin with a counter, so they do hint at how busy the whole server is.
- Putting hearings in order, using the last five, and each word's counts and shade.
- Dividing a passage, the limit of one student, mail, and everything on the page, including stale screens, lost replies, races and a restart.

## Finding your way

Start at share/scoring.stet for the scores, src/state.stet and src/change_rules.stet for the data and its rules, and src/access.stet for who may see and do what. The other files in src/ export what the screens in site/src/ call.

The page uses Stet's look, data table, dialogs, menus, tabs and toasts. It leaves out tooltips, since a phone can't hover, so a word's history opens in a dialog. It leaves out the range slider, since the verses that someone heard needn't be in one run. A reading's sections are links and not tabs, so that each has an address. No font is included, so trope marks depend on the device's Hebrew fonts.

## Putting it online
Stet's pages are experimental, and `stet doc KNOWN.pages` lists their known bugs.

For a hosting service, run `stet release --verify --target x86_64-linux-gnu` and then `stet deploy docker`, which adds a Dockerfile and out/backup. Ship everything in out/, and give it these settings. `stet doc DEPLOY BACKUPS` has the rest.
- HOST=0.0.0.0 serves other machines, and PORT is 8080 by default. HOSTS lists the names that people call it by, separated by commas, such as notes.example.com or a router's nas.lan or nas.fritz.box. The server refuses any other, apart from an address or a local name such as localhost.
- STET_BEHIND_PROXY=https says that a proxy in front of it handles TLS. With no proxy, as on a local network, set it to `none`. Passwords and cookies then travel unencrypted.
- DATA is the folder that it saves in, which has to be on a disk that lasts. After the first start, set DATA_THERE=1, so that it won't start empty if that disk is missing. Back it up with `out/backup --from FOLDER --to NEW_FOLDER`, and never with cp.
- SMTP is the mail relay's HOST:PORT, and SMTP_LOGIN is user:password@HOST if it needs a login. MAIL_FROM is the sender's address, and SITE_URL is where a mail's links lead. The server starts without these, but nobody can join until they're set. To try a build on your own machine, SMTP=log prints the mail.
