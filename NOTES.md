# Notes

## Open questions
There are none.

## Rules that must always hold
1. Every open work conversation has exactly one responsible person. That's its owner, or if they're away, the first person along their chain of stand-ins who is here. If the chain loops or runs out, it's the supervisor, even when they're away, and a team never loses its supervisor.
2. Nobody but its two people ever sees a personal conversation, or learns that it exists. That includes stand-ins, the supervisor and admins. It never changes hands, and leaving or rejoining the team never shows it to anyone new, or takes it from those two.
3. Once an absence ends, the stand-in can't read, reply or settle, even from a screen that's still open. An early return is final, even if the server's clock is then set back. Within 40 seconds of losing the server, a screen shows nothing that its user is only covering, whatever they were doing.
4. A stand-in can't read, reopen or add to a settled conversation of the owner's, unless they settled it during this cover.
5. Someone who is off the team can't see or change a work conversation unless they started it, even from an old screen.
6. A conversation's asker never sees its handover notes, even as its stand-in.
7. A conversation never changes its asker or its kind, and is settled just if its last entry settles it. Entries and notes are dated when they're saved, and are never edited or removed. Nobody writes in another's name.
8. A conversation's owner changes only by a handover. Only its owner, or whoever is responsible today, hands it over, and only if it's open work. It goes to someone on the team who isn't its asker, its owner or themselves. Whoever loses it can't change it, or learn what's written in it afterward, even from an old screen or an account, unless it comes to them again.
9. Nobody settles or hands over a conversation that has a message they haven't been shown. A handover's line counts as one.
10. Only the person themselves, or the supervisor, enters or changes an absence, and time that has passed is never rewritten. Nobody has two absences at once, or stands in for themselves.
11. The account of an absence lists every conversation that was both open and that person's at some time in it, exactly once: as settled, still open, held or handed on. No handover after the absence changes its figures. Only the person who was away sees it.
12. A conversation shows as waiting only while it's open and its last message is the asker's. Only settling, or a reply from someone else, ends a wait. Chasing, reading, notes, handovers and absences never shorten it.
13. An unsent reply is never lost without notice, whatever has hidden its box.
14. No name changes how the address beside it reads.

| Who | May see | May do |
|-|-|-|
| A colleague | The conversations that they started. Who is on the team and their addresses, who is away today and until when, and who answers for them | Start a conversation with a staff member, reply in it, and reopen it |
| Someone who has been made a colleague | Also the personal conversations that were sent to them | Also answer and settle those |
| Staff | Also all the conversations that they own, the team's absences, how much open work each person has, and the longest that any of it has waited | Also settle their conversations, hand over the work ones or leave notes on them, and enter their absences |
| A stand-in, while the chain ends at them | The absent person's briefing and open work conversations, and those that they've settled in this absence | Reply in those, leave handover notes, and settle them or hand them over |
| The supervisor | As a stand-in, for the work that falls to them. Everyone's briefings | Also enter, change or end anyone's absence, as when someone calls in sick |
| An admin | As staff | Also invite people, give roles, disable accounts and appoint the supervisor |

## Other rules

**Absences and cover**
- An absence runs from midnight on its first day to the midnight after its last, in the team's time zone. One that's entered for today begins at once, and none can begin on a day that has passed.
- An absence can be canceled until it begins. After that it can be changed or ended early, and its first day is fixed. It shows only its latest stand-in, while its account names everyone who helped.
- People can read and answer their own conversations while they're away. That doesn't make them responsible. Someone who is away and only passes work along the chain doesn't see it.
- The chain is followed even if it ends at the asker, who is then responsible for their own request.
- While the supervisor is away, their own conversations follow their stand-in, like anyone's. Work that falls to them stays with them, so it could sit, and the Team screen warns of that.

**Conversations**
- A reply to a settled conversation reopens it.
- A conversation is unread for someone if another person wrote last, and they haven't opened it since. A settled one stays in its asker's Sent list until they've read it, for up to 30 days.
- On any screen, a conversation opens at its newest message, and keeps up with new ones unless the reader has scrolled up. If the window is too short for its heading as well, that's reached by scrolling up.
- Whoever is responsible for a conversation reads "You are responsible" there, in place of their name.
- A search can have up to 200 characters.
- Someone who isn't on the team can send up to 300 messages, and 1 MB in all, from each account in any 24 hours. That counts their answers to personal conversations. It also counts what they wrote in those hours before they left the team, but not what they wrote as a stand-in.

**Outages and unsent text**
- A page hides the conversations and briefings that its user is only covering while it can't reach the server, or once it has had no news for 30 seconds, as behind a very slow save or after the device has slept. It doesn't hide their own, even one that they've lost meanwhile by a handover or by leaving the team.
- A reply or a note that was typed and left is back in its box when its writer returns to the conversation. If it can't be, as when the handover form was open or the conversation is no longer with them, a notice quotes it. That notice is at the conversation's address, and nowhere else. The text isn't kept past signing out.

**Handovers**
- A handover gives the new owner the conversation with all its messages and notes. It doesn't go back when an absence ends or a leaver rejoins. The former owner and their stand-in lose it at once, unless they asked it or the new owner's chain ends at them.
- The new owner can be away, and the form says who would be responsible today. Whoever hands over can add a note, unless they're the asker, and is then taken to their inbox. After a refusal, the form keeps what was typed.
- A handover adds a dated line, which the asker sees too. It counts as a message for unread marks and the order of lists and accounts, and a list shows it as the preview. It isn't a reply or an answer, isn't searched, and isn't counted in the daily allowance. Each message's byline goes by whose the conversation was when it was written.

**Waits**
- A wait is counted in whole days of 24 hours, rounded down, weekends included. Notes and handover lines aren't messages here, and an asker who is also the stand-in still writes as the asker.
- A wait shows once it's a day long. The inbox marks it, as in "Waiting 2 days", on the reader's own conversations, even personal ones that are held, and on those that they're covering. Until then the Team table's "Longest wait" is empty, which sorts as the shortest.
- From someone's count of open work and their longest wait, the team can tell that something was started, answered, settled or reopened, and when. That includes a former stand-in or owner.

**Accounts of absences**
- An account can be read from the absence's first day. It says how things stood when the absence ended, and marks what has been settled or reopened since. What's saved in that very millisecond counts as part of the absence, apart from a handover that's made once it's over, and whatever follows that.
- Work that was someone else's when the absence ended is under "Handed on", as it stood at the last handover that took it from them in that absence. That heading, and its figure in the welcome, appear only if there's any. An item under another heading that's someone else's by now is marked as handed on since.
- An item that the person can no longer open has no link, and no mark of being settled or reopened since.
- An account counts helpers only for replying and settling while the conversation was that person's. Handing it over doesn't make someone a helper.
- Every personal conversation that was open during an absence counts as held, even if its owner answered it while away.

**Joining and leaving the team**
- Someone who has been invited isn't on the team until they've accepted.
- The chain runs out at someone who has left the team, by being disabled or made a colleague. Their own open work goes to the supervisor, and their personal conversations go to nobody. The supervisor keeps what they've settled for a leaver for as long as that person is off the team, unless it was during an absence that has ended.
- While someone is off the team, the work that they own, open or settled, is refused as if it didn't exist, and is in none of their lists, counts or searches. They aren't offered the accounts of their absences, and can't open or review them. If they rejoin, all that hasn't been handed over comes back, with what was written meanwhile.

**Names and addresses**
- People choose their own names, which can be in any script and needn't differ. In joining, inviting and renaming, one is refused if it has @, or a character that sets the direction of text (U+061C, U+200E, U+200F, U+202A to U+202E, U+2066 to U+2069). A name that was saved earlier is shown to others without those direction characters.
- The address that someone signs in with is beside their name, for screen readers too. That's on the cards in New conversation, in the lists of stand-ins and of new owners, in the Team table, at the top of someone else's absences screen, and for both people in a conversation's heading. Namesakes are listed in the order of their addresses. A long address wraps, and the chosen one is repeated under a list, which can cut it off.
- A leaver's address stays in their conversations' headings, and in the Team table and on their absences screen for as long as they have work open. A colleague learns only the addresses of the team, and of those they have conversations with.
- To join or be invited, a domain that isn't in ASCII can be given by its xn-- spelling, and is then shown that way.
