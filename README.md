# Bars Ahead of the Player

A work board that keeps proofread braille music arriving ahead of a blind musician's memorizing pace. Her board's title and first heading are the answer that she came for:

> **You have 2 days of material left in Nocturne**
>
> What will stop you first is bars 17 to 24, which Bo is proofreading.
>
> You'll reach it on Monday 11 January. Bo has promised the proofreading by Sunday 10 January, which is in time.

She enters pieces, passages and her pace, and records a day's bars with one press. Volunteers join by her link, claim the passages that she'll need soonest, do the work elsewhere and mark it delivered. A proofreader can send a passage back, and she can report a problem in one. Each delivery is emailed to whoever is next. She can split a passage that's waiting for a transcriber, so that two volunteers can share it.

Under Calendar she sets her time zone, her practice days and the days allowed for proofreading, which give each step a due date. A passage's holder can promise a date. Her board lists what's running late, and she's emailed when a promise is late or has passed. [NOTES.md](NOTES.md) has the rules.

## Limits

A piece has up to 9,999 bars, and a pace is a whole number from 1 to 999 bars a day. A board can have up to 500 pieces and 10,000 passages in all, counting those that are learned or for later, and a piece up to 200 passages. An addition that would pass a limit adds nothing, and a split counts as adding one passage. There's no limit on accounts or on moves, and anyone may join, so a script can still fill the server.

Someone who helps on dozens of full boards, or on a huge one from before the limits, may have too much work to send. Their work screen then says so, and still has Leave for each board. Their own board isn't affected.

The same bars can be split up to 200 times. After that, a split is refused and changes nothing. Only the splits of a passage that has had a move of its own count toward the 200. A board that was already past this limit keeps everything, but a piece there that was split thousands of times may be too much to remove at once, and other changes wait while that's tried. She can still remove its passages one at a time.

Someone who holds thousands of passages that have each been split about 200 times may have too much to release at once. They can't leave, or be removed, until some of those claims are released.

A board that was saved before the limits, and is far over them, may not open, even for its musician. It keeps everything, and there's no way to shrink it from the board. One that does open is only refused more of what it has too many of.

The question before she removes a part says that its history will go too, but the moves from before the split stay while another part remains. Removing a piece with a huge history is slow, and took 2 seconds for 190,000 moves.

## Starting it

    stet run --watch    # serves it at http://127.0.0.1:8081, and prints its mail
    stet test           # checks the code and runs its tests
    stet prove          # proves its claims

These need Node 22.15 or later. Create an account with the code that's printed, and press "Start my board". Then open the link under Volunteers in two other browsers, since a passage takes two volunteers.

Nobody has to be in charge. An admin, if you add one, looks after accounts and can't see or change anyone's board. If they disable one of her volunteers, her board tells her. Admins can demote or disable each other.

## What's proved

The proofs say what's true when a call finishes, and not that it will finish. They take Stet's word for its store, its time zones, and who is signed in.

**For every mutation,** including any that's added later (src/rules.stet):
- Only the musician can change her pieces, pace, place or calendar, or add, split or remove her passages. A passage that someone holds can't be removed.
- A piece that she takes up, after keeping it for later, is saved with that time, and no other change alters it.
- No addition takes a board past 500 pieces or 10,000 passages, and no split takes a passage past the limit of 200 splits.
- Nobody who has delivered a passage's transcription can proofread it, or either part if she splits it. This doesn't cover work that was never delivered, bars that she removed and added again, or one person with two accounts.
- Both parts of a split passage keep its history. Showing it with them is only tested.
- A passage moves one step at a time. Volunteers claim only for themselves, and only its holder delivers it.
- Each move raises the passage's revision, which is how the server tells that a screen is out of date.
- Only its holder promises a passage, and any other move leaves it with no promise. A promise changes nothing else about its stage or who holds it.
- Only she lets a volunteer in, and only one who asked.
- Every move goes into the history, with who made it and when, and nothing else does. No record is altered, or erased while its passage or any part of it remains.
- Passages lie within their piece and don't overlap, and only her volunteers hold them. No history is left once its passage and all its parts have gone. A new release won't start on saved data that breaks any of these.

**For what she and her volunteers are sent,** compared with the saved rows (src/true_reports.stet and src/calendars.stet):
- A board has all of her pieces. Each has her pace, her place, when she recorded that, and all of its own passages and no others.
- Her material is exactly the proofread bars from her place to the first gap.
- The gap is the passage that has the first bar that she lacks. If no passage has it, the gap runs from that bar up to the next passage, or to the piece's end.
- With N whole days of material, she reaches the gap on practice day N + 1 after its starting date, whether or not it's a passage.
- What will stop her first, among her pieces in progress, is a gap with no material before it, if there is one. Next comes the earliest date, and then the least material. So while every piece in progress has material, no piece's gap is earlier than the one that's named. That a tie goes to the piece she added first is only tested.
- A page of a passage's history has at most 100 moves.
- A passage is needed when she'd reach the first of its bars that she hasn't learned, unless its piece is for later.
- A passage comes with its saved promise, and just the moves that this person may make.
- A passage's starting date, which its due dates count from, follows the rule in NOTES.md, in her zone, so it's never from before the saved time of taking the piece up. That rule also uses the saved times of adding a piece and of proofreading a passage, and it isn't proved that the right ones are saved.
- Each board that someone can see, and no other, comes with her calendar and the server's date in her zone.
- A passage is marked "can't sign in" for her just when its holder is on the list of disabled accounts, and never for a volunteer. Keeping that list is only checked and tested.
- A volunteer's list of boards to leave has every musician whom they help, and is made without listing any board's pieces or passages.

**For what they ask** (src/workflow.stet, src/work.stet, src/pieces.stet, src/passages.stet and src/calendars.stet):
- Each of the eight moves is accepted from exactly the people whose move it is, if their screen is up to date and they give any note that it needs. That move is the one that's saved, with their note. A promise also needs a date from today to 365 days ahead in her zone, and that's the date that's saved.
- No move changes her place, no promise changes a passage's stage, and setting her calendar changes no piece or passage.
- Any unfinished passage can be claimed by a new volunteer, at once or after she releases it.
- She can record any place in her piece, and that's the place that's saved. Adding a piece saves the length, pace and place that she gave. Editing one saves the pace that she gave, and doesn't move her place.
- A board with fewer than 500 pieces accepts another, if her place lies within it.
- She can split a passage just when it's waiting for a transcriber, it has had no move since she saw it, its bars are under the limit on splits, and the piece and the board have room for one more. The second part can start at any bar but its first.
- The two parts have exactly the bars of the whole, with none in both, and each is waiting for a transcriber. A split changes no other passage, no proofread bar, no pace or place, and nothing in the history.
- Removing a piece never erases a passage or a move that she hasn't seen. That it's also refused after a passage has been removed is only tested.

These rules start from what the page sends. That it sends what she typed or pressed, and what she saw when she opened the split form or pressed Remove, is only tested.

**For privacy** (src/access.stet and src/passage_rows.stet):
- Code can only read her pieces, passages and history on behalf of her or one of her volunteers. The job that mails a passed promise acts for her. There are two exceptions: the store's own rules, and for passages, any function that's added to the state module.
- An outsider who looks up her piece or passage is refused in the same words as if it didn't exist.

**On the page** (share/deadlines.stet, and forecast.stet, timing.stet and jobs.stet in site/src/):
- When a piece in progress has a gap, the days in her headline are the bars before the gap that will stop her first, divided by her pace and rounded down.
- The bars that she's offered to record with one press never pass a gap.
- She reaches a passage that's N whole days ahead on practice day N + 1 after its starting date. Its proofreading is due the day before, and its transcription earlier by her allowance. It has no due date just when it's proofread, learned or for later.
- A step is judged in time just when it has a promise from today to its due date, and its holder isn't marked "can't sign in". Putting that into words is only tested.
- A passage with a due date is running late just when that date has passed, or its promise has passed or is late. The promise of a holder who's marked "can't sign in" doesn't count. The list has all of these, earliest due first.
- A volunteer's two lists have just the passages that they hold or may claim. The earliest due come first, and on the same date the soonest needed. Then come those for later, and last those that she has already learned.

For dates, it's the calculations that are proved. That the page gives them the right starting date, the right calendar and today's date is only tested.

## What's only checked or tested

The server checks on every change that no move is recorded twice, that a move leaves an alarm for the mail just when it leaves a promise, that only staff set someone else's name, that each person chooses whether they're emailed, and that an account only goes on or off the list of disabled ones to match the account itself. The compiler checks that only one mutation can disable or enable an account.

The rest is tested:
- The sentences that say what will stop her and when, how dates read, and her days when there's no gap.
- That a passage is saved with the time it was proofread, and not the time it was claimed.
- That Tab reaches every link that she or a volunteer is shown, and that it opens what it names.
- That at 320 pixels wide, none of the screens that those links open scrolls sideways, even with the longest date or title.
- That each screen follows the date past midnight. A screen that has lost its connection says so, and keeps the last date that it had.
- That "Running late" shows five and counts the rest, and that volunteers are shown neither it nor whether a promise is in time.
- That a fair calendar is accepted and saved as she gave it, and an unknown zone refused.
- That the screens draw the texts and lists above, and the other sentences, the strip, the news, and how the history is shown.
- Which screens offer a split, that a split emails nobody, and that each part shows the last note from before the split.
- Her reminders, such as that she needs two volunteers or that someone can't sign in.
- That her own board and the Leave buttons work when a volunteer's work can't be loaded.
- That a fair request to add a passage, to remove a piece or a passage, to edit a piece, or to join or leave, is accepted. src/routes.tests compares the server with a plain model of one piece, on generated actions.
- Who is emailed, which that model also checks after every action, along with the due dates and what's running late. That a passed promise is mailed once, at her midnight or the next start, and that someone who has left gets no mail but the one that says she removed them, even if other mail was waiting.
- That no route lets an outsider tell what's on her board, even by a count or a refusal, and that volunteers can't tell what others wrote when they asked to help, or that one of them is disabled. Any code can see whose a piece or a passage is, who is disabled, her calendar and when a promise will pass, and count her pieces and history, so only these tests cover that.
- That a piece at the limit on splits is removed in under a second, and holds up another musician's change for no longer.
- Races, old screens, lost replies and crashes. Each race is tried in only six to ten orders.
- That her board still opens after 40,000 moves on one passage, that 10,000 promises can pass at once, and that a volunteer can leave a board of 400,000 passages from before the limits. Those are the scripts in slow/, which `stet test` doesn't run.

Nobody has tried the page with a real screen reader yet.

## The code

src/ is the server, site/ is the page, and share/ is for both. Start at src/state.stet for the data, src/workflow.stet for a passage's steps, share/deadlines.stet for due dates, and site/src/forecast.stet for what she's told. After changing a saved type, run `stet accept`.

The page uses Stet's look, dialog, toasts, relative times and icons, its combobox for her time zone, and its data table for the passages to claim. A piece's passages and those running late are lists and not tables, and a board has headings and not tabs, so that a screen reader can read straight through them.

## Putting it online
Stet's pages are experimental, and `stet doc KNOWN.pages` lists their known bugs.

For a hosting service, run `stet release --verify --target x86_64-linux-gnu` and then `stet deploy docker`, which adds a Dockerfile and out/backup. Ship everything in out/, and give it these settings. `stet doc DEPLOY BACKUPS` has the rest.
- HOST=0.0.0.0 serves other machines, and PORT is 8080 by default. HOSTS lists the names that people call it by, separated by commas, such as notes.example.com or a router's nas.lan or nas.fritz.box. The server refuses any other, apart from an address or a local name such as localhost.
- STET_BEHIND_PROXY=https says that a proxy in front of it handles TLS. With no proxy, as on a local network, set it to `none`. Passwords and cookies then travel unencrypted.
- DATA is the folder that it saves in, which has to be on a disk that lasts. After the first start, set DATA_THERE=1, so that it won't start empty if that disk is missing. Back it up with `out/backup --from FOLDER --to NEW_FOLDER`, and never with cp.
- ADMIN_EMAIL and ADMIN_PASSWORD add an admin. Use an address that's yours, since its mail can reset the password. If no admin can sign in, a new address adds another.
- SMTP is the mail relay's HOST:PORT, and SMTP_LOGIN is user:password@HOST if it needs a login. MAIL_FROM is the sender's address, and SITE_URL is where a mail's links lead. The server starts without these, but then nobody can join. To try a build on your own machine, SMTP=log prints the mail.
