# Notes

These are the rules that must always hold, and then the others that neither SPEC.md nor README.md gives. "She" is the musician whose board it is.

## Rules that always hold

### Who may see and do what
| Who | Sees | Does |
|-|-|-|
| A visitor | The sign-in form | Joins, or signs in |
| Anyone with an account | The name of a musician whose invitation link they have | Starts a board of their own, or asks to help on one |
| A musician | All of her board, and who is asking to help | Runs her board, but doesn't transcribe or proofread on it. She may release a claim, or report a problem in a proofread passage |
| A volunteer | The pieces, passages, calendar and history of each musician who has let them in | Claims a passage, and promises, delivers, sends back or releases what they've claimed. They may leave |
| Staff and admins | The list of accounts, and no more of a board than anyone else | Invite and disable accounts. Admins give roles |

1. Only she can change her pace, her place, her calendar or anything else about her pieces, and only she can add, split or remove her passages.
2. Only she can let a volunteer in, and only one who has asked.
3. Nobody but she and her volunteers can see her board or work on it. Someone who has left holds none of her passages, and learns nothing more about them or her pieces.

### Her material
4. Her material is only the proofread bars that follow her place with no break. It ends at the first gap, whatever is ready beyond that, and a bar that's in no passage is a gap too.
5. She's never told that she has a day of material unless there's a whole day of it.
6. No date, promise or split changes her material, her pace or her place.

### Passages and the work on them
7. Passages lie within their piece, and no bar is in two of them. The two parts of a split have exactly the bars of the whole.
8. A passage is only proofread once one volunteer has delivered its transcription, and another its proofreading.
9. Nobody proofreads a passage whose transcription they have delivered, even after it has been sent back and someone else has corrected it. If it's split, they count as a transcriber of both parts, for the mail too.
10. One volunteer at a time holds a passage. Nobody is given work that they didn't claim, only its holder can deliver or promise it, and no promise outlives its claim.
11. A passage that someone holds can't be removed, and nor can its piece.

### The history
12. Every move is recorded once, under the name of whoever made it, with the time and their note. Nothing else is recorded.
13. Nobody can alter what's recorded, not even she. It's only erased when she removes its passage, and then all of it goes. If the passage has been split, that's when she removes the last of its parts.
14. Removing a piece never erases a move made after she pressed Remove.

### Dates
15. She's never told that a step is in time unless its present holder can sign in, and has promised a date from today to its due date.
16. While every piece in progress has material, she reaches no gap on an earlier date than the one that her forecast names.
17. A piece's dates never count from before its starting date. That's when she added the piece, last recorded her place, or last took the piece up after keeping it for later, whichever is latest. No other edit restarts them, even one that lengthens a piece that she had learned. A piece that was taken up before the program saved that time goes by the other two.

### Size and screens
18. No addition takes a board past 500 pieces or 10,000 passages.
19. However large or many the boards that someone helps on, they can open their own board, and reach Leave for each of the others.
20. Every link that she or a volunteer is shown can be reached by keyboard, and opens what it names.

## Other rules

### Pieces
- There are many musicians. A volunteer may help several, and a musician may volunteer for another.
- She learns her pieces side by side, so each has its own place and pace. The forecast, the mail and a volunteer's lists name a piece by its title alone.
- A pickup counts as part of bar 1, and a movement that starts again at 1 is a piece of its own.
- Her place only moves when she records it, and her volunteers are told how long ago that was. Taking a piece up doesn't count as recording it. It may go back, or past a gap, since she may forget bars or learn some by ear, but it can't pass the end of the piece.
- A piece that she keeps for later is left out of the forecast, but volunteers can work on it.
- A passage's bars can't be edited, since work may have been done on them. She splits it, or removes it and adds another.
- Removing a piece is refused if any of its passages has had a move, or been added, split or removed, since she pressed Remove, or if her screen was behind when she did. It's also refused once if the piece has been edited since she opened it. She can then press it again.

### The forecast
- Among her pieces in progress that have a gap, the forecast names one with no material before any that has some. Next comes the gap that she reaches on the earliest date, even if that has passed, and bars in no passage are dated as a passage there would be. On the same date it's the piece with less material, by the exact fraction of days, and then the one that she added first.
- The days that she has left are days of practice in that piece, for her and her volunteers alike, and are never added up across pieces. With no gaps, they're those of her longest piece.
- If a passage will stop her first, her forecast says when she'll reach it, and whether its promise has passed, is late or is in time, or that there's none.
- "Running late" has each passage with a due date, if that date or its promise has passed, or it's promised late. It lists the five earliest due, with ties as in a volunteer's lists, and counts the rest.
- Only she sees those last two, and in both a disabled holder's promise counts as none.

### The team and its work
- Someone who asks to help shows the musician their email address. Other volunteers see only their name.
- She can replace her invitation link, which stops the old one and keeps her volunteers.
- A disabled volunteer stays on her board and keeps their claims. Until they're enabled, they don't count toward her two volunteers or as someone who could proofread. Her Volunteers screen marks them, and her board lists each passage that they hold. Other volunteers aren't told, and someone who has only asked to help isn't marked.
- A volunteer's lists go by due date, and on the same date by the order that the passages will be reached. Those of pieces for later come next, and last those that she has learned without.
- A claim never runs out by itself, even if its promise is missed.
- A passage that a proofreader sends back is free for any volunteer to correct. One in which she reports a problem stops counting as her material until it has been proofread again.
- A passage's history is shown 100 moves at a time, with a link to the earlier ones.

### Due dates and promises
- Her calendar starts in UTC, with practice on every day and 2 calendar days allowed for proofreading, and so does that of a board that was saved without one. It needs at least one practice day, and allows from 0 to 14 days.
- Today and the dates on her board are in her zone, by the server's clock, and an open screen follows them past midnight. Dates read "Monday 11 January", with the year if it isn't this one. A time such as "2 days ago" isn't a date, and its tooltip is in the reader's own zone.
- If a passage is N whole days of practice ahead, she reaches it on practice day N + 1 after the starting date. Its proofreading is due the day before, and its transcription earlier by her allowance.
- Passages after her next bar wait for that bar. They count from today while it isn't proofread or is in no passage, and afterwards from its latest proofreading, if that's later than the starting date.
- A passage shows when the step at hand is due, or was. One that's proofread, learned or for later has no due date.
- A holder can promise a date for their step, from today to 365 days ahead, even if it has no due date. They can change it, but not withdraw it, and everyone on the board sees it with the passage.
- Each promise is a move in the history and may have a note, even one that repeats the date. It doesn't change when the passage was claimed, or the note that its last handover left.

### Splits
- She can split a passage that's waiting for a transcriber and has two bars or more, even one that's learned or for later. She gives the bar that the second part starts at, from its second bar to its last.
- A split is refused if the passage has had a move since she opened the form, even one that was undone, or if her screen was behind when she did. She can then open the form again.
- The two parts take the whole's place, each waiting for a transcriber, and go on by themselves. A split isn't a move. The whole's screen, a link to it and a claim on it all say that it has been removed or split.
- Each part's history begins with the whole's moves, which still name the whole's bars, there and in the news, where such a move opens one of the parts. Each part shows the whole's last note until it has a handover of its own.

### Mail
- She's emailed when someone asks to help, or proofreads or releases a passage, including each one that they release by leaving. She's also emailed each time that someone promises a date after the due date, but not when a change of hers makes a promise late.
- Volunteers are emailed when they're let in, when a transcription or a problem report arrives that they may proofread, and when she releases their claim, unless that's by removing them.
- A passage that's sent back is mailed to its transcribers, even if they've turned mail off and so get none. If none of them is both on the board and able to sign in at that moment, it's mailed to her and her other volunteers instead, but not the sender.
- A volunteer whom she removes gets one email that says so, and names no piece or passage. Other mail that was waiting for them is dropped. Someone who leaves, or whose request is declined, gets none.
- When a promise passes with its claim still held, she and the holder each get one email, within an hour of her midnight or of the server's next start. That goes for a passage with no due date too, and she gets hers even if the holder is disabled. A promise also passes if she moves to a zone where its day is over, and moving back doesn't bring a second email.
- Anyone can turn their mail off, and a disabled account gets none. Nobody is emailed about anything else on a board.
