# Reviews

Since these reviews, both bugs have been fixed, and so have questions 1, 5 and 6. The owner has settled questions 2 and 3, with no change.

## 8 January 2027, a second look

**Two bugs found.** The second is only cosmetic. The six questions in the review below are still open.

### Bugs
1. **"My board", the first item in her navigation, doesn't work on any screen.**
   - **Input:** create an account, press "Start my board", press "Calendar", and click "My board". Or try to reach it with Tab.
   - **Right answer:** her board opens, as Volunteers, Calendar and Account do. It's the one link that's named for her forecast, which is what SPEC.md says she comes for.
   - **What it did:** in Chromium, with the built server, the screen stays as it was and she's told nothing. The console has "this link has data that doesn't fit in its address, such as an empty part of its path". It's still given to a screen reader as a link, but it can't take the focus, and Tab goes from "Bars Ahead" straight to "Volunteers". Nothing is lost, and the "Bars Ahead" link does open her board, if she thinks to try it.
   - **To see it:** give this line to `stet eval src/main.stet`, and the page panics at the last step. No test presses this link.

         tab = joined("clara").open_tab("/"); tab.click("Start my board"); tab.click("Calendar"); tab.click("My board")

2. **On a narrow screen, a due date runs off the edge.**
   - **Input:** on Friday 8 January, Ann claims bars 1 to 8 of a new piece, and opens her work in a window that's 320 pixels wide.
   - **Right answer:** "Transcription was due Wednesday 6 January" wraps, so that she can read the date. The piece's own screen fits at that width.
   - **What it did:** the line sticks out of its card and is cut off before the month, and the page scrolls sideways. It needs 366 pixels, so it's just over on a phone of 360 too. On the passage's screen it needs 349.

### What else was tried
None of this showed a bug.
- **Links and forms,** in Chromium, mostly by keyboard: every link that she or a volunteer can reach from the home page, adding, editing and removing a piece, adding passages, her place, her calendar, Back with a question open, and searching, filtering and paging the passages to claim.
- **Accounts:** joining from her link, replacing the link, changing and resetting a password, an admin's invitation, and being disabled with a screen open.
- **A real midnight** in Asia/Kabul, with her board and a promise's dialog open. The forecast followed, yesterday's date was refused, and she and the holder each got one email. Changing her zone back and forth sent no more.
- **Crashes:** the server was killed ten times while six callers made moves. None of the 3,243 that it had accepted was lost or doubled. Mail that was waiting on a silent relay went once after a kill.
- **A damaged data folder:** each file was cut short, changed by a bit, emptied and removed. The server either kept every move or refused to start. A second server wouldn't start on a folder that was in use.
- **Upgrades** from the releases before the limits, the calendar and splitting. Each board was as it had been, and its old passages could be split and promised.
- **Extremes:** bar 9999 at one bar a week is due on the right day in 2218. A volunteer who held 10,000 passages opened their work in 3 s, and left in 0.4 s.

Not tried: a real screen reader, or backing up and restoring, since `stet deploy docker` needs a tool that isn't installed here.

## 8 January 2027, after splitting was added

**No bug found.**

### What was tried
- **Splits:** odd bar numbers, a double press, late replies, a claim from an old screen, and a split from a second tab.
- **Open screens:** a claim, release or delivery while a dialog is open, a volunteer removed and let back in, and her place, pace or calendar changed from two tabs.
- **Forecast and dates:** 40 random boards, worked on by four people at once, and read in Chromium. The headline, 348 passages' due dates, the number running late and the order of a volunteer's list all matched a separate model. Nobody proofread their own transcription, and the last board was the same after a restart. Every listed time zone is accepted.
- **Access:** a stranger's reads and changes, and a volunteer's changes to her place and passages. All were refused.
- **Mail,** through a local relay: titles and notes with braille, line breaks and control characters, and one recipient being refused, which held up nobody else's.
- **Size:** 10,000 passages, each with the longest note, opened in under 5 s. A passage with 190,000 moves was split, and its piece removed in 2 s.

Not tried: a real screen reader, or a damaged data folder.

### For the owner to decide
Each of these follows a rule or a limit that's written down, but could hurt someone. Nocturne is as in the ticket's cases: 2 days of material, with her place recorded on Friday 8 January.

1. **What will stop her "first" may not be the gap with the earliest date.** On Sunday 10 January she adds Waltz at 7 bars a day, and its bars 1 to 8 are proofread. Her forecast names Waltz, and says "You'll reach it on Tuesday 12 January." But she reaches Nocturne's gap on Monday 11, and both "Running late" and Ann's list put Nocturne first. The forecast compares days of material, however long ago each place was recorded. Should it go by date?
2. **A split can leave a part that neither of two volunteers may proofread.** Ann transcribes bars 9 to 16, Bo sends them back over bar 10, and Clara splits them at 13. Bo transcribes bars 13 to 16 afresh. Ann can't proofread those, and Clara is told to invite another volunteer. This is the open question in NOTES.md.
3. **Someone can still proofread bars that they worked on.** In that same case, Clara removes bars 9 to 12 and adds them again, and Bo transcribes them. Ann may then claim the proofreading, though the history of bars 13 to 16 still shows that she transcribed bars 9 to 16. So may someone who did half a passage and released it so that it could be split.
4. **Removing a part doesn't erase all that its dialog says.** It says "Any work on it, and its history, will go too." The moves and notes from before the split stay with the other part, as rule 13 requires.
5. **A piece is overdue as soon as she takes it up.** She keeps Nocturne for later, and takes it up on 28 January. She's told "You needed it on Monday 11 January", and four passages are running late, since the dates still count from when she last recorded her place.
6. **One account can hold up every board's changes.** A script splits one piece 1,000 times over, with a claim and a release before each split, which takes under half a minute. Removing that piece takes 7 s, and another musician's change waited 6 s for it. At 2,500 splits the removal is refused after 10 s, and the piece stays for another try. Removing its passages one at a time works, as README.md says. At 199 splits the removal takes 0.3 s.

### What the proofs allow
Six slips were planted in a copy, and all 148 claims were still proved. The program has none of them.

| Slip | Caught by a test? |
|-|-|
| A proofreading is saved with the time of its claim, which makes later passages due too early | No: not by `stet test`, nor by a thorough run of src/routes.tests |
| A passage's whole history is read to make one page | Not by src/history.tests. Other tests weren't tried |
| A new piece is saved with the wrong starting time | Yes |
| The page counts every due date from today | Yes |
| Her calendar is saved with the wrong allowance | Yes |
| "I've learned bars 1 to 4" records the piece's last bar | Yes |
