# Bars Ahead of the Player

This is a work board for a blind musician who memorizes music from braille, and for the volunteers who transcribe it. She enters her pieces, their passages and her pace. Volunteers claim the passages, transcribe or proofread them elsewhere, and mark them delivered. Her board tells her, in sentences that suit a screen reader, how many days of proofread music she has left and which missing passage will stop her first.

Her calendar gives each step a due date, a volunteer can promise a date, and people are emailed when it's their turn. She can split a passage so that two volunteers can share it. [NOTES.md](NOTES.md) has the rules.

## Her first proofread passage

You need Stet, Node 22.15 or later, and a separate browser or profile for each of three people: Clara, Ann and Bo. Start the server in this folder:

    stet run --watch

It prints its mail instead of sending it, so any address will do.

1. As Clara, open http://127.0.0.1:8081 and press "Create an account". Fill in the form and press "Join". Type the code that the server prints, and press "Join" again.
2. Press "Start my board", and then "Add a piece". Enter the title Nocturne, a length of 34 bars and a pace of 4, and press "Add the piece".
3. Enter 8 under "Bars in each passage", and press "Add passages".
4. Open "Volunteers", and copy the invitation link. As Ann, and then as Bo, open that link, create an account in the same way, and press "Ask to help".
5. As Clara, press "Let Ann in" and "Let Bo in".
6. As Ann, press "See the work". Press "Transcribe" beside bars 1 to 8, then "Mark transcribed", and then "Confirm".
7. As Bo, press "See the work", "Proofread", "Mark proofread" and "Confirm".
8. As Clara, open "My board".

She now hears this. The date is three days from today in UTC, so this is what it says on Friday 8 January.

> **You have 2 days of material left in Nocturne**
>
> What will stop you first is bars 9 to 16, which nobody has claimed to transcribe.
>
> You'll reach it on Monday 11 January. Nobody has promised a date.

## Limits and known faults

A piece can have up to 9,999 bars and 200 passages, and a pace is a whole number from 1 to 999 bars a day. A title can have 120 characters, and instructions or a note 1,000. A board can have up to 500 pieces and 10,000 passages, counting those that are learned or kept for later. A split counts as adding one passage. The same bars can be split up to 200 times, counting only the splits of a passage that has itself been claimed. A request that would pass a limit changes nothing.

- Anyone may join, and there's no limit on accounts or on a passage's history, so a script can fill the server. Removing a piece with 190,000 moves in its history took 2 seconds.
- Someone who helps on dozens of full boards, or on one huge old board, may have too much work to load. Their work screen says so, and they can still leave each board and use their own.
- Someone who holds thousands of passages, each split about 200 times, can't leave or be removed until some of those claims are released.
- A board that was over a limit before the limits came keeps everything, and is only refused more of what it has too many of. If it's far over, it may not open, even for her, and she can't shrink it.
- An old piece that was split thousands of times may be too much to remove at once, and other changes wait while that's tried. She can remove its passages one at a time.
- Someone can proofread bars that they worked on if they never delivered them, if she removed the passage and added its bars again, or if she let in a second account of theirs.
- When she removes one part of a split passage, she's told that its history will go too, but the history from before the split stays while another part remains.

Nobody has yet tried the page with a real screen reader, or tried restoring a backup. Stet's support for web pages is itself experimental.

## What's proved

`stet prove` checks these for every input. The proofs trust Stet's storage, its time zones and its sign-in, and they don't show that a request will finish.

**No change to the data can break these rules,** even one that a programmer adds later.
- Only she can change her pieces, pace, place or calendar, or add, split or remove her passages. Only she can let a volunteer in, and only one who asked.
- Passages lie within their piece and never overlap. Only her volunteers hold them, and one that's held can't be removed.
- A passage moves one step at a time. Volunteers claim only for themselves, only the holder delivers or promises, and a promise ends with its claim.
- Nobody proofreads a passage whose transcription they delivered, or either part of it after a split.
- Every move, such as a claim or a delivery, goes into the history with who made it and when, and nothing else does. The history is never altered, and it's erased just when its passage and all of that passage's parts have gone.
- No addition takes a board past 500 pieces or 10,000 passages, and no split passes the limit of 200 splits.
- When she takes up a piece that she had kept for later, that time is saved, and no other change alters it.

**What people are told agrees with what's saved.**
- A board is sent with all of her pieces and their passages, and with her calendar and today's date in her time zone. Each passage comes with its promise, and just the moves that the reader may make.
- Her material is exactly the proofread bars from her place to the first gap. Among her pieces in progress, the gap that's named is one that's stopping her now, if there is one, and otherwise the one that she reaches earliest. The days in her headline are the whole days of practice before that gap.
- The bars that she's offered to record with one press never pass a gap.
- The day that she reaches a passage, and its due dates, are worked out as NOTES.md says.
- A promise is judged to be in time just when it's for a day from today to the due date, and its holder isn't listed as disabled.
- A passage counts as running late just when its due date or its promise has passed, or it's promised late. A volunteer's lists have just the passages that they hold or may claim. In each list, the earliest due comes first.

**These requests do what was asked.**
- A move is accepted from exactly the people whose move it is, if their screen is up to date and they give any note or date that it needs. It's saved as they gave it. She can always free an unfinished passage for a new volunteer.
- She can add a piece while her board has room, and record any place in it. Editing a piece saves the pace that she gave. Neither that, nor a move, nor her calendar changes her place.
- She can split a passage just when NOTES.md and the limits allow. The two parts have exactly its bars and keep its history, and her material doesn't change.
- Removing a piece never erases a passage or a move that she hasn't seen.

**Her board is private.** Her pieces, passages and history are only read on behalf of her or her volunteers, apart from the store's own checks and any new function in the state module that reads passages. An outsider who looks up a piece or a passage is refused as if it didn't exist.

## What's only tested

`stet test --scripts` runs the tests. They drive the real page and server, and compare them with a plain model on generated actions. Only tests cover these:

- The page sends what people typed and saw, gives the date calculations the right days, and shows the results. That includes most of its sentences, her reminders, the history, and her days when there's no gap.
- The right times are saved when a piece is added and when a passage is proofread. Dates count from those.
- A tie between two gaps goes to the piece that she added first, and removing a piece is refused if a passage was removed meanwhile.
- Other fair requests are accepted, such as adding or removing passages, editing her calendar, joining and leaving. An addition can't take a piece past 200 passages.
- The right people get each email, and a missed promise is only mailed once.
- No count or refusal tells an outsider what's on her board. Volunteers can't tell what others wrote when they asked to help, or that one of them is disabled.
- Every link that she or a volunteer is shown works by keyboard, and opens a screen that fits 320 pixels. An open screen follows the date past midnight. One that has lost its connection says so, and keeps its last date.
- Races, old screens, lost replies and crashes do no harm. Each race is tried in only six to ten orders.
- A full board works, and a piece at the limit on splits is removed in under a second. The scripts in slow/, which are run by hand, try a huge history, 10,000 promises and an oversized old board.

A few rules are checked on every change, but not proved. No move is recorded twice, and every promise has its reminder set. Only staff set someone else's name, each person chooses whether they're emailed, and the list of disabled accounts only changes to match the accounts.

## The code

The server is in src/, the page is in site/, and both use share/. Start with src/state.stet for the data, src/rules.stet for what every change must obey, src/workflow.stet for a passage's steps, and site/src/forecast.stet for what she's told. The tests' helpers are in src/helpers.tests. After changing a saved type, run `stet accept`.

The page uses Stet's look, dialog, toasts, relative times, icons, combobox and data table. A piece's passages and those running late are lists and not tables, and a board has headings and not tabs, so that a screen reader can read straight through them.

## Putting it online

For a hosting service, run `stet release --verify --target x86_64-linux-gnu` and then `stet deploy docker`, which adds a Dockerfile and out/backup. Ship everything in out/, and give it these settings.

- HOST=0.0.0.0 serves other machines, and PORT is 8080 by default. HOSTS lists the names that people call it by, separated by commas. The server refuses any other, apart from an address or a local name such as localhost.
- STET_BEHIND_PROXY=https says that a proxy in front of it handles TLS. With no proxy, set it to `none`. Passwords and cookies then travel unencrypted.
- DATA is the folder that it saves in, which has to be on a disk that lasts. After the first start, set DATA_THERE=1, so that it won't start empty if that disk is missing. Back it up with `out/backup --from FOLDER --to NEW_FOLDER`, and never with cp. A new release won't start on data whose passages or history are inconsistent.
- SMTP is the mail relay's HOST:PORT, and SMTP_LOGIN is user:password@HOST if it needs a login. MAIL_FROM is the sender's address, and SITE_URL is where a mail's links lead. The server starts without these, but then nobody can join. To try a build on your own machine, SMTP=log prints the mail.
- ADMIN_EMAIL and ADMIN_PASSWORD add an admin, if you want one. Admins look after accounts, and can demote or disable each other, but can't see or change anyone's board. Use an address that's yours, since its mail can reset the password. If no admin can sign in, a new address adds another.
