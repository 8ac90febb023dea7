# Bars Ahead of the Player

A work board that keeps proofread braille music arriving ahead of a blind musician's memorizing pace. Her board's title and first heading are the answer that she came for:

> **You have 2 days of material left in Nocturne**
>
> What will stop you first is bars 17 to 24, which Bo is proofreading.

She enters pieces, passages and her pace, and records a day's bars with one press. Volunteers join by her link, claim the passages that she'll need soonest, do the work elsewhere and mark it delivered. A proofreader can send a passage back, she can report a problem in one, and whoever is next gets an email. [NOTES.md](NOTES.md) has the rules and the open questions.

## Starting it

    stet run --watch    # serves it at http://127.0.0.1:8081, and prints its mail
    stet test           # checks the code and runs its tests
    stet prove          # proves its claims

These need Node 22.15 or later. Create an account with the code that's printed, and press "Start my board". Then open the link under Volunteers in two other browsers, since a passage takes two volunteers.

Nobody has to be in charge. An admin, if you add one, looks after accounts and can't see anyone's board. Admins can demote or disable each other.

## What's proved

For every mutation, in src/rules.stet:
- Only the musician can change her pieces, pace or place, or add or remove her passages. A passage that someone holds can't be removed.
- No account proofreads a passage whose transcription it has ever delivered. One person with two accounts could, if she let both in.
- A passage moves one step at a time. Volunteers claim only for themselves, and only its holder delivers it.
- Only she lets a volunteer in, and only one who asked.

For the functions that decide. That the queries and mutations give them the right rows, and use their answers, is only tested.
- Her material is exactly the proofread bars from her place to the first gap, and the gap that's named has the first bar that she lacks (src/runway.stet).
- Her days are those bars divided by her pace, rounded down (share/lead.stet).
- Of her pieces in progress, none has a gap that she'd reach sooner than the one that's named (src/reports.stet).
- A volunteer may claim any waiting passage, unless they'd be proofreading their own (src/workflow.stet).
- Only she and her volunteers can get the `Viewer` that it takes to read her saved pieces and their history (src/access.stet).

## What's only checked or tested

The server checks on every change that passages lie within their piece and don't overlap, and that only her volunteers hold them.

The rest is tested: the sentences, lists and strip on the page, the order of the work, the history, the mail, and that no route shows an outsider her passages. The tests include races, old screens, lost replies and crashes. Nobody has tried the page with a real screen reader yet.

## The code

src/ is the server, site/ is the page, and share/ is for both. Start at src/state.stet for the data, src/workflow.stet for a passage's steps, and site/src/forecast.stet for what she's told. After changing a saved type, run `stet accept`.

The page uses Stet's look, dialog, toasts, relative times and icons, and its data table for the passages to claim. A piece's passages are a list and not a table, and a board has headings and not tabs, so that a screen reader can read straight through them.

## Putting it online
Stet's pages are experimental, and `stet doc KNOWN.pages` lists their known bugs.

For a hosting service, run `stet release --verify --target x86_64-linux-gnu` and then `stet deploy docker`, which adds a Dockerfile and out/backup. Ship everything in out/, and give it these settings. `stet doc DEPLOY BACKUPS` has the rest.
- HOST=0.0.0.0 serves other machines, and PORT is 8080 by default. HOSTS lists the names that people call it by, separated by commas, such as notes.example.com or a router's nas.lan or nas.fritz.box. The server refuses any other, apart from an address or a local name such as localhost.
- STET_BEHIND_PROXY=https says that a proxy in front of it handles TLS. With no proxy, as on a local network, set it to `none`. Passwords and cookies then travel unencrypted.
- DATA is the folder that it saves in, which has to be on a disk that lasts. After the first start, set DATA_THERE=1, so that it won't start empty if that disk is missing. Back it up with `out/backup --from FOLDER --to NEW_FOLDER`, and never with cp.
- ADMIN_EMAIL and ADMIN_PASSWORD add an admin. Use an address that's yours, since its mail can reset the password. If no admin can sign in, a new address adds another.
- SMTP is the mail relay's HOST:PORT, and SMTP_LOGIN is user:password@HOST if it needs a login. MAIL_FROM is the sender's address, and SITE_URL is where a mail's links lead. The server starts without these, but then nobody can join. To try a build on your own machine, SMTP=log prints the mail.
