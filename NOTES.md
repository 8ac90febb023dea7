# Notes

## Open questions
None.

## Rules that always hold

### Who may see and do what
| Who | Sees | Does |
|-|-|-|
| A visitor | The sign-in form | Joins, or signs in |
| Anyone with an account | The name of a musician whose invitation link they have | Starts a board of their own, or asks to help on one |
| A musician | All of her board, and who is asking to help | Enters pieces and passages, splits a passage, sets her pace, place and calendar, lets volunteers in and removes them, releases a stalled claim, and reports a problem in a proofread passage |
| A volunteer | The pieces, passages, calendar and history of each musician who has let them in | Claims a passage, and promises, delivers, sends back or releases what they've claimed. They may leave |
| Staff and admins | The list of accounts, and no more of a board than anyone else | Invite and disable accounts. Admins give roles |

### Her material
1. Her material is only the proofread bars that follow her place with no break. It ends at the first gap, whatever is ready beyond that.
2. A bar that's in no passage is a gap too.
3. She's never told that she has a day of material unless there's a whole day of it.
4. Only she can change her pace, her place or anything else about her pieces.
5. Only she can add or remove her passages. They lie within their piece, and no bar is in two of them.

### The work
6. Nobody proofreads their own transcription, even after it has been sent back and someone else has corrected it, or she has split it.
7. A passage is only proofread once one volunteer has delivered its transcription, and another its proofreading.
8. One volunteer at a time holds a passage. Nobody is given work that they didn't claim, and only its holder can deliver it.
9. A passage that someone holds can't be removed.

### The team
10. Only she can let a volunteer in, and only one who has asked.
11. Nobody but she and her volunteers can see her board or work on it. Someone who has left holds none of her passages, and learns nothing more about them or her pieces.

### The history
12. Every move is recorded once, under the name of whoever made it, with the time and their note. Nothing else is recorded.
13. Nobody can alter what's recorded, not even she. It's only erased when she removes its passage, and then all of it goes. If the passage has been split, that's when she removes the last of its parts.
14. Removing a piece never erases a move made after she pressed Remove.

### A board's size
15. No addition takes a board past 500 pieces or 10,000 passages.
16. However large or many the boards that someone helps on, they can open their own board, and reach Leave for each of the others.

### Dates and promises
17. Only she can change her calendar.
18. She's never told that a step is in time unless its present holder can sign in, and has promised a date from today to its due date.
19. Only its holder can promise a passage, and no promise outlives its claim.
20. No date or promise adds to her material or moves her place.

### Splitting a passage
21. Only she can split a passage.
22. The two parts have exactly the bars of the whole, with none in both.
23. A split never changes her material, her pace or her place.

### What she's shown
24. Every link that she or a volunteer is shown can be reached by keyboard, and opens what it names.
25. While every piece in progress has material, she reaches no gap on an earlier date than the one that her forecast names.
26. No date of a piece in progress counts from before she took it up. One that she took up before that time was saved keeps its dates.

## Other rules
- There are many musicians. Anyone may start a board, and a volunteer may help several.
- She learns her pieces side by side, so each has its own place and pace. The days that she has left are those of the piece that her forecast names, for her and her volunteers alike, and are never added up across pieces.
- Her place never moves by itself. Days are days of practice from the place that she last recorded, and her board tells her volunteers how long ago that was.
- She doesn't transcribe or proofread on her own board, but may volunteer on someone else's.
- She tells pieces apart by their titles. The forecast, the mail and a volunteer's lists don't give the composer.
- Bars are numbered from 1 to at most 9999. A pickup counts as part of bar 1, and a movement that starts again at 1 is a piece of its own.
- A pace is a whole number of bars a day, from 1 to 999.
- Her place may go back, or past a gap, since she may forget bars or learn some by ear. It can't pass the end of the piece.
- A piece has up to 200 passages. A passage's bars can't be edited, since work may have been done on them, so she splits it, or removes it and adds another.
- A board that was saved before the limits, and is over one, keeps everything. It's only refused more of what it has too many of, so one with 600 pieces and few passages can still be given passages.
- Removing a piece is refused if any of its passages has had a move, or been added, split or removed, since she pressed Remove, or if her screen was behind when she did. She can then press it again. It's also refused while someone holds a passage, and once if the piece has been edited since she opened it.
- A passage's history is shown 100 moves at a time, with a link to the earlier ones.
- Someone who asks to help shows the musician their email address. Other volunteers see only their name.
- A disabled volunteer stays on her board and keeps their claims, since staff mustn't change her board. Until they're enabled, they don't count toward her two volunteers or as someone who could proofread. Her Volunteers screen marks them, and her board lists each passage that they hold. Other volunteers aren't told, and someone who has only asked to help isn't marked.
- She can replace her invitation link, which stops the old one and keeps her volunteers.
- A passage that a proofreader sends back is free for any volunteer to correct.
- A passage in which she reports a problem stops counting as her material until it has been proofread again.
- A claim never runs out by itself, even if its promise is missed. Its holder or the musician releases it.
- Only a delivered transcription counts as someone's own. So they may proofread bars that they worked on if their claim was released first, if she has removed the passage and added its bars again, or if she has let in a second account of theirs.
- A piece that she keeps for later is left out of the forecast, but volunteers can work on it.
- Among her pieces in progress that have a gap, the forecast names one with no material before any that has some. Next comes the gap that she reaches on the earliest date, even if that has passed, and bars in no passage are dated as a passage there would be. On the same date it's the piece with less material, by the exact fraction of days, and then the one that she added first.
- With no gaps, the forecast gives the days in her longest piece.
- A volunteer's lists go by due date, and on the same date by the order that the passages will be reached. Those of pieces for later come next, and last those that she has learned without.
- She's emailed when someone asks to help, or proofreads or releases a passage, including each one that they release by leaving. Volunteers are emailed when they're let in, when a transcription or a problem report arrives that they may proofread, and when she releases their claim, unless that's by removing them.
- A passage that's sent back is mailed to its transcribers, even if they've turned mail off and so get none. If none of them is both on the board and able to sign in at that moment, it's mailed to her and her other volunteers instead, but not the sender.
- A volunteer whom she removes gets one email that says so, and names no piece or passage. Other mail that was waiting for them is dropped. Someone who leaves, or whose request is declined, gets none.
- She's emailed each time that someone promises a date after the due date, but not when a change of hers makes a promise late.
- When a promise passes with its claim still held, she and the holder each get one email, within an hour of her midnight or of the server's next start. That goes for a passage with no due date too, and she gets hers even if the holder is disabled. A promise also passes if she moves to a zone where its day is over, and moving back doesn't bring a second email.
- Anyone can turn their mail off, and a disabled account gets none. Nobody is emailed about anything else on a board.

### Her calendar and due dates
- Her calendar has her time zone (at first UTC), her practice weekdays (at least one, at first all), and the calendar days allowed for proofreading (0 to 14, at first 2). A board that was saved without one has those first settings.
- Today and the dates on her board are in her zone, by the server's clock, and an open screen follows them past midnight. Dates read "Monday 11 January", with the year if it isn't this one. A time such as "2 days ago" isn't a date, and its tooltip is in the reader's own zone.
- If a passage is N whole days of practice ahead, she reaches it on practice day N + 1 after the starting date. Its proofreading is due the day before, and its transcription earlier by her allowance.
- The starting date is when she last recorded her place, or else added the piece. If she has since taken the piece up, after keeping it for later, it's when she last did that. For passages after her next bar, it's today while that bar isn't proofread or is in no passage, and afterwards its latest proofreading, if that's later still.
- No other edit restarts a piece's dates, even one that lengthens a piece that she had learned. Taking a piece up doesn't record her place.
- A passage shows when the step at hand is due, or was. One that's proofread, learned or for later has no due date.

### Promises
- A holder can promise a date for their step, from today to 365 days ahead, even if it has no due date. They can change it, but not withdraw it.
- Each promise is a move in the history and may have a note, even one that repeats the date. It doesn't change when the passage was claimed, or the note that its last handover left.
- The current promise is shown with the passage, to everyone on the board.
- If a passage will stop her first, her forecast says when she'll reach it, and whether its promise has passed, is late or is in time, or that there's none.
- "Running late" has each passage with a due date, if that date or its promise has passed, or it's promised late. It lists the five earliest due, with ties as in a volunteer's lists, and counts the rest.
- Only she sees those two, and in both a disabled holder's promise counts as none.

### Splits
- She can split a passage that's waiting for a transcriber and has two bars or more, even one that's learned or for later. She gives the bar that the second part starts at, from its second bar to its last.
- The two parts take its place, each waiting for a transcriber, and go on by themselves. Both keep its transcribers, its history and its last note. A split isn't a move, and nobody is emailed.
- A split is refused if the passage has had a move since she opened the form, even one that was undone, or if her screen was behind when she did. She can then open the form again. It's also refused if the piece or the board has no room for one more passage, or if the bars are at README.md's limit on splits.
- Whoever delivered a transcription of the whole counts as a transcriber of both parts. They can't proofread either, and are mailed if one is sent back.
- Each part's history begins with the whole's moves, which still name the whole's bars, there and in the news, where such a move opens one of the parts. Each part shows the whole's last note until it has a handover of its own.
- The whole's screen, a link to it and a claim on it all say that it has been removed or split.
