# Reviews

## January 8, 2027, at f14bccd
I read all of the server and the page, and tried the built server over HTTP and the page in scenes. I found three bugs, and none shows anyone what isn't theirs. Ann, Bo and Cy are staff, Kim is a colleague, and Sue is the supervisor and an admin.

These were all right:
- Strangers, a request that's repeated after the server is killed, a handover whose answer is lost in a restart, and settling, handing over and replying at once.
- Joining with an invited address, inviting twice, and restarting with another ADMIN_EMAIL.
- Days on which the clocks change, even at midnight, the years 1 and 9999, the longest messages, searches in other scripts, and long names on a phone.
- A stand-in's old screen that's offline or reached by Back, a hidden tab's unread mark, and changing an absence whose stand-in has left.
- A team of 50 with 4,700 absences ahead and three people away for a year, and a search of 10,000 conversations. The slowest answer took half a second.

### Bugs
1. **A stand-in loses their unsent reply if they leave the conversation during an outage.**
   - Input: Ann is away from March 1 to 5, with Bo standing in. Kim sends "VPN" to Ann and "Own" to Bo. Bo opens "VPN" and types "A long answer". His connection drops, and 10 seconds later the conversation is hidden. He clicks "Own". The connection comes back, and he returns to "VPN".
   - Right answer: his text is still there. NOTES.md says of just this outage, "What they've typed is kept." When Ann takes the same steps in "VPN", hers is.
   - What happened: the box is empty, and no notice quotes the text. That's so whether he returns by the list or by Back, and also if he reloads during the outage instead. It's kept only if he stays on the hidden conversation.
2. **An unsent reply is lost if its writer leaves while the handover form is open.**
   - Input: Kim sends Ann "VPN" and "Badge". In "VPN", Ann types a reply and presses "Hand over". Without handing over or canceling, she opens "Badge", and then "VPN" again.
   - Right answer: her text is back or is quoted, since she never discarded it. It's back if she hadn't pressed "Hand over", or had then pressed Cancel, and it's quoted if she completes the handover.
   - What happened: the box is empty, with no notice.
3. **The daily allowance leaves out what a leaver wrote as a stand-in.** This one does little harm.
   - Input: Ann is away today, with Bo standing in. Kim sends Ann "VPN", and Bo replies there 300 times, leaving it open. An admin makes Bo a colleague, and he starts conversations until he's refused.
   - Right answer: the first is refused. NOTES.md says that the 300 messages include "what they wrote in those hours before they left the team". Cy, who wrote 300 replies in a conversation of his own, was refused at once.
   - What happened: Bo sent 300 more.

### For the owner to decide
README.md, NOTES.md or a claim names each of these gaps. I tried them, and each could hurt someone.
- **Changing TZ makes the saved absences a day longer on the screen, and any edit then makes that real.** Ann entered March 2 to 5 under UTC, and the server was restarted an hour east of that. Her screen said March 2 to 6. She saved only a briefing, and at noon on March 6 Bo still had her work. Without that save, she had it. Should an absence keep the days that were entered?
- **Setting the clock back over an absence's last midnight lets its stand-in in again.** At 00:10 Bo was shut out, and Kim wrote. With the clock set back 20 minutes, he read her new message.
- **Work that falls to a supervisor who is away is with nobody who is here.** Ann named nobody, and Sue was away with Cy standing in. Cy couldn't open Ann's work.
- **An admin who is the supervisor can read anyone's open work unnoticed.** Sue made Ann a colleague, read "VPN", and restored her role.
- **"Longest wait" depends on who is looking.** With one personal conversation waiting, Bo's row said 3 days to him, and was empty for Sue. This is the open question in NOTES.md.
- **A note doesn't stop a settling, as a message does.** Ann left the note "Do not settle this" after Bo's screen was drawn, and he settled it from that screen.
- **An owner's offline screen keeps her work after she has left the team.** It was still readable ten minutes later.
- **Anyone with an email address can join.** A stranger got the team's addresses and who was away until when, and put 300 conversations in Ann's inbox.

## January 8, 2027, at 9172ca5
A second review, of what the one above left out, with the same people. I read the server and the page, and tried scenes, and the built server over HTTP and in Chromium. I found three more bugs, and didn't try the earlier three again.

These were all right:
- Upgrading the data of an early release (0a7ec3c) and then handing over, a second server on the same folder, a misspelled TZ, and a restart while the mail relay hangs. A damaged or missing journal stops the server, and one that's cut short gets a warning.
- Two admins who demote or disable each other at once, inviting a member's address in capitals or once they're disabled, a call from another site, and HTML in a subject or a message.
- Signing out and in as someone else on one browser, a session that ends under an open screen, and the supervisor changing an absence while its owner is editing it.
- A new conversation or a note that's typed before a reload or a link, typing while a reply is on its way, and a typed reply at a handback.
- An inbox of 5,000 conversations, which Chromium showed in about 4 seconds, and a conversation of 2,000 messages, which took about 1.

### Bugs
1. **If an outage catches a save on its way, a stand-in's screen keeps the owner's work after the absence has ended.**
   - Input: Ann is away from March 1 to 5, with Bo standing in and a briefing. Kim sends her "VPN" and "Badge", and Ann leaves a note on "VPN". At 23:55 on March 5, Bo opens "VPN" and types a reply. The server goes down, and he presses Reply within 3 seconds. Or he presses Reply, and his connection drops before the answer comes.
   - Right answer: all of Ann's work is hidden within 40 seconds. README.md says that of a tab that can't reach the server, and SPEC.md says that a stand-in can't read once the absence ends, "even from an old screen". It is hidden if he presses nothing.
   - What happened: the page said "The server isn't answering", and hid nothing for as long as the outage lasted. At 03:00 on March 6 it still had the messages, the note, the briefing, both rows of the list and "You are responsible".
   - He needn't write anything. He opened "Badge" while it was unread, his connection dropped before its mark as read was answered, and Ann ended her absence. He could still read it 30 minutes later.
2. **A stranger can write under a member's name and what looks exactly like their address.**
   - Input: Bo's address is `bo@example.com`. Someone joins with Bo's name and `bo@\u{435}xample.com`, where U+0435 is a Cyrillic e. They need to get mail at that domain, since the code goes to `bo@xn--xample-2of.com`. They and Bo each send Ann a personal conversation, "Payroll".
   - Right answer: Ann can tell which is Bo's. README.md says that namesakes can be told apart, and NOTES.md relies on the address for that.
   - What happened: pictures of the two headings were the same, pixel for pixel. Each had Bo's name and `(bo@example.com)`, above "Only you two can see this."
3. **A name can make the addresses in a conversation's heading unreadable.** This needs only an ordinary account.
   - Input: Kim changes her name to `Sue (sue@example.com) to Ann (ann@example.com)\u{2069}\u{202e}`, which ends in two invisible characters that set the direction of text. She has sent Ann "VPN", which Ann opens.
   - Right answer: the name is refused, or `kim@example.com` can be read beside it. NOTES.md says that the heading has the addresses of both its people.
   - What happened: it read `From Sue (sue@example.com) to Ann (ann@example.com)(moc.elpmaxe@nna) Ann ot (moc.elpmaxe@mik)`. With just `Kim` before those two characters, the addresses were backward too, and so was the time in Ann's list.

### For the owner to decide
- **An admin's invitations outlast their being disabled.** An admin invited a second address as an admin, and was then disabled. The link still worked, and the new account enabled the old one. Should disabling someone withdraw the invitations that they sent?
- **"I'm back" ends only the first of two absences that touch.** Ann entered March 1 to 5 and March 6 to 12, and her banner said that she was back on March 13. She pressed "I'm back" on March 3, and was welcomed back with no word of the second. On March 8, Bo had her work again.
- **On a phone, a long conversation opens at its oldest message, and is marked as read at once.** With 32 messages, the first five were on the screen. On a laptop it's at the newest.
- **A handover form comes back unasked.** Ann pressed "Hand over" while she was away, and Bo settled the conversation, which took the form away. She began a reply, Kim reopened it, and the form replaced the box that she was typing in.
