# Reviews

## January 8, 2027, at f14bccd
I read all of the server and the page, and tried the built server over HTTP and the page in scenes. I found three bugs, and none shows anyone what isn't theirs. Ann, Bo and Cy are staff, Kim is a colleague, and Sue is the supervisor and an admin.

These were all right:
- Strangers, a request that's repeated after the server is killed, a handover whose answer is lost in a restart, and settling, handing over and replying at once.
- Joining with an invited address, inviting twice, and restarting with another ADMIN_EMAIL.
- Days on which the clocks change, even at midnight, the years 1 and 9999, the longest messages, searches in other scripts, and long names on a phone.
- A stand-in's old screen that's offline or reached by Back, a hidden tab's unread mark, and changing an absence whose stand-in has left.
- A team of 50 with 4,700 absences ahead and three people away for a year, and a search of 10,000 conversations. The slowest answer took half a second.

### Bugs
1. **A stand-in loses their unsent reply if they leave the conversation during an outage.**
   - Input: Ann is away from March 1 to 5, with Bo standing in. Kim sends "VPN" to Ann and "Own" to Bo. Bo opens "VPN" and types "A long answer". His connection drops, and 10 seconds later the conversation is hidden. He clicks "Own". The connection comes back, and he returns to "VPN".
   - Right answer: his text is still there. NOTES.md says of just this outage, "What they've typed is kept." When Ann takes the same steps in "VPN", hers is.
   - What happened: the box is empty, and no notice quotes the text. That's so whether he returns by the list or by Back, and also if he reloads during the outage instead. It's kept only if he stays on the hidden conversation.
2. **An unsent reply is lost if its writer leaves while the handover form is open.**
   - Input: Kim sends Ann "VPN" and "Badge". In "VPN", Ann types a reply and presses "Hand over". Without handing over or canceling, she opens "Badge", and then "VPN" again.
   - Right answer: her text is back or is quoted, since she never discarded it. It's back if she hadn't pressed "Hand over", or had then pressed Cancel, and it's quoted if she completes the handover.
   - What happened: the box is empty, with no notice.
3. **The daily allowance leaves out what a leaver wrote as a stand-in.** This one does little harm.
   - Input: Ann is away today, with Bo standing in. Kim sends Ann "VPN", and Bo replies there 300 times, leaving it open. An admin makes Bo a colleague, and he starts conversations until he's refused.
   - Right answer: the first is refused. NOTES.md says that the 300 messages include "what they wrote in those hours before they left the team". Cy, who wrote 300 replies in a conversation of his own, was refused at once.
   - What happened: Bo sent 300 more.

### For the owner to decide
README.md, NOTES.md or a claim names each of these gaps. I tried them, and each could hurt someone.
- **Changing TZ makes the saved absences a day longer on the screen, and any edit then makes that real.** Ann entered March 2 to 5 under UTC, and the server was restarted an hour east of that. Her screen said March 2 to 6. She saved only a briefing, and at noon on March 6 Bo still had her work. Without that save, she had it. Should an absence keep the days that were entered?
- **Setting the clock back over an absence's last midnight lets its stand-in in again.** At 00:10 Bo was shut out, and Kim wrote. With the clock set back 20 minutes, he read her new message.
- **Work that falls to a supervisor who is away is with nobody who is here.** Ann named nobody, and Sue was away with Cy standing in. Cy couldn't open Ann's work.
- **An admin who is the supervisor can read anyone's open work unnoticed.** Sue made Ann a colleague, read "VPN", and restored her role.
- **"Longest wait" depends on who is looking.** With one personal conversation waiting, Bo's row said 3 days to him, and was empty for Sue. This is the open question in NOTES.md.
- **A note doesn't stop a settling, as a message does.** Ann left the note "Do not settle this" after Bo's screen was drawn, and he settled it from that screen.
- **An owner's offline screen keeps her work after she has left the team.** It was still readable ten minutes later.
- **Anyone with an email address can join.** A stranger got the team's addresses and who was away until when, and put 300 conversations in Ann's inbox.
