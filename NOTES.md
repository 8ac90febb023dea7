# Notes

## Open questions
- **Should the owner of a board that's too large to send have a way to shrink it?** A board that was saved with 2,000 pieces of 200 passages keeps everything, and its volunteers can leave. But its own screen still won't open, so she can only reach a piece to remove it by a link that she already has.

## Rules that always hold

### Who may see and do what
| Who | Sees | Does |
|-|-|-|
| A visitor | The sign-in form | Joins, or signs in |
| Anyone with an account | The name of a musician whose invitation link they have | Starts a board of their own, or asks to help on one |
| A musician | All of her board, and who is asking to help | Enters pieces and passages, sets her pace and place, lets volunteers in and removes them, releases a stalled claim, and reports a problem in a proofread passage |
| A volunteer | The pieces, passages and history of each musician who has let them in | Claims a passage, and delivers, sends back or releases what they've claimed. They may leave |
| Staff and admins | The list of accounts, and no more of a board than anyone else | Invite and disable accounts. Admins give roles |

### Her material
1. Her material is only the proofread bars that follow her place with no break. It ends at the first gap, whatever is ready beyond that.
2. A bar that's in no passage is a gap too.
3. She's never told that she has a day of material unless there's a whole day of it.
4. Only she can change her pace, her place or anything else about her pieces.
5. Only she can add or remove her passages. They lie within their piece, and no bar is in two of them.

### The work
6. Nobody proofreads their own transcription, even after it has been sent back and someone else has corrected it.
7. A passage is only proofread once one volunteer has delivered its transcription, and another its proofreading.
8. One volunteer at a time holds a passage. Nobody is given work that they didn't claim, and only its holder can deliver it.
9. A passage that someone holds can't be removed.

### The team
10. Only she can let a volunteer in, and only one who has asked.
11. Nobody but she and her volunteers can see her board or work on it. Someone who has left holds none of her passages, and learns nothing more about them or her pieces.

### The history
12. Every move is recorded once, under the name of whoever made it, with the time and their note. Nothing else is recorded.
13. Nobody can alter what's recorded, not even she. It's only erased when she removes its passage, and then all of it goes.
14. Removing a piece never erases a move made after she pressed Remove.

### A board's size
15. No addition takes a board past 500 pieces or 10,000 passages.
16. However large or many the boards that someone helps on, they can open their own board, and reach Leave for each of the others.

## Other rules
- There are many musicians. Anyone may start a board, and a volunteer may help several.
- She learns her pieces side by side, so each has its own place and pace. The days that she has left are those of the piece whose gap she'll reach first, and are never added up across pieces.
- Her place never moves by itself. Days are days of practice from the place that she last recorded, and her volunteers are told how long ago that was.
- She doesn't transcribe or proofread on her own board, but may volunteer on someone else's.
- She tells pieces apart by their titles. The forecast, the mail and a volunteer's lists don't give the composer.
- Bars are numbered from 1 to at most 9999. A pickup counts as part of bar 1, and a movement that starts again at 1 is a piece of its own.
- A pace is a whole number of bars a day, from 1 to 999.
- Her place may go back, or past a gap, since she may forget bars or learn some by ear. It can't pass the end of the piece.
- A piece has up to 200 passages. A passage's bars can't be edited, since work may have been done on them, so she removes it and adds another.
- A board that was saved before the limits, and is over one, keeps everything. It's only refused more of what it has too many of, so one with 600 pieces and few passages can still be given passages.
- Removing a piece is refused if any of its passages has had a move, or been added or removed, since she pressed Remove, or if her screen was behind when she did. She can then press it again. It's also refused while someone holds a passage, and once if the piece has been edited since she opened it.
- A passage's history is shown 100 moves at a time, with a link to the earlier ones.
- Someone who asks to help shows the musician their email address. Other volunteers see only their name.
- A disabled volunteer stays on her board and keeps their claims, since staff mustn't change her board. Until they're enabled, they don't count toward her two volunteers or as someone who could proofread. Her Volunteers screen marks them, and her board lists each passage that they hold. Other volunteers aren't told, and someone who has only asked to help isn't marked.
- She can replace her invitation link, which stops the old one and keeps her volunteers.
- A passage that a proofreader sends back is free for any volunteer to correct.
- A passage in which she reports a problem stops counting as her material until it has been proofread again.
- A claim never runs out by itself. Its holder or the musician releases it.
- Only a delivered transcription counts as someone's own. So they may proofread bars that they worked on if their claim was released first, if she has removed the passage and added its bars again, or if she has let in a second account of theirs.
- A piece that she keeps for later is left out of the forecast, but volunteers can work on it.
- If two gaps are exactly as near, the forecast names the piece that she added first. With no gaps, it gives the days in her longest piece.
- Volunteers are offered passages in the order that they'll be reached. Those of pieces for later come next, and last those that she has learned without.
- She's emailed when someone asks to help, or proofreads or releases a passage, including each one that they release by leaving. Volunteers are emailed when they're let in, when a transcription or a problem report arrives that they may proofread, and when she releases their claim, unless that's by removing them.
- A passage that's sent back is mailed to its transcribers, even if they've turned mail off and so get none. If none of them is both on the board and able to sign in at that moment, it's mailed to her and her other volunteers instead, but not the sender.
- A volunteer whom she removes gets one email that says so, and names no piece or passage. Other mail that was waiting for them is dropped. Someone who leaves, or whose request is declined, gets none.
- Anyone can turn their mail off, and a disabled account gets none. Nobody is emailed about anything else on a board.
