# Notes

## Open questions
- **Should someone be reminded of a reply that they left in a conversation that has since gone from them?** If it goes while it's on their screen, a notice quotes the reply. If they had moved to another screen first, it's quoted only when they return to its address, as by Back, since it's no longer in their list. Nothing on the other screens mentions it.

## Rules that must always hold
1. Every open work conversation has exactly one responsible person. That's its owner, to whom it was sent or last handed over, or if they're away, the first person along their chain of stand-ins who is here.
2. If the chain loops or runs out, the supervisor is responsible, even when they're away.
3. A team never loses its supervisor.
4. Nobody but its two people ever sees a personal conversation, or learns that it exists. That includes stand-ins, the supervisor and admins.
5. Once an absence ends, the stand-in can't read, reply or settle, even from a screen that's still open. An early return is final, even if the server's clock is then set back.
6. A conversation never changes its asker or its kind. Its owner changes only by a handover, and a personal one never changes hands. Nothing that was said is edited or removed, and nobody writes in another's name.
7. Nobody settles or hands over a conversation that has a message they haven't been shown. A handover's line counts as one.
8. Nobody has two absences at once, or stands in for themselves.
9. Only the person themselves, or the supervisor, enters or changes an absence. Time that has passed is never rewritten.
10. The account of an absence lists every conversation that was both open and that person's at some time in it, exactly once: as settled, still open, held or handed on. No handover after the absence changes its figures. Only the person who was away sees it.
11. The person who started a conversation never sees its handover notes, even if they're its stand-in.
12. A stand-in can't read, reopen or add to a settled conversation of the owner's, unless they settled it during this cover.
13. A conversation is settled just if its last entry settles it, and entries and notes are dated when they're saved. Accounts depend on both.
14. Someone who is off the team can't see or change a work conversation unless they started it, even from an old screen.
15. Leaving the team or rejoining it never shows a personal conversation to anyone new, or takes it from its two people.
16. Only its owner, or whoever is responsible today, hands over a conversation, and only open work. It goes to someone on the team who isn't its asker, its owner or themselves.
17. Someone who has lost a conversation by a handover can't change it, or learn what's written in it afterward, even from an old screen or an account, unless it comes to them again.
18. Only settling, or a reply from someone other than the asker, ends a wait. Chasing, reading, notes, handovers and absences never shorten it.
19. A conversation that's settled, or whose last message isn't the asker's, never shows as waiting.
20. Within 40 seconds of losing the server, a screen shows nothing that its user is only covering, whatever they were doing.
21. An unsent reply is never lost without notice, whatever has hidden its box.
22. No name changes how the address beside it reads.

| Who | May see | May do |
|-|-|-|
| A colleague | The conversations that they started. Who is on the team and their addresses, who is away today and until when, and who answers for them | Start a conversation with a staff member, reply in it, and reopen it |
| Someone who has been made a colleague | Also the personal conversations that were sent to them | Also answer and settle those |
| Staff | Also all the conversations that they own, the team's absences, how much open work each person has, and the longest that any of it has waited | Also settle their conversations, hand over the work ones or leave notes on them, and enter their absences |
| A stand-in, while the chain ends at them | The absent person's briefing and open work conversations, and those that they've settled in this absence | Reply in those, leave handover notes, and settle them or hand them over |
| The supervisor | As a stand-in, for the work that falls to them. Everyone's briefings | Also enter, change or end anyone's absence, as when someone calls in sick |
| An admin | As staff | Also invite people, give roles, disable accounts and appoint the supervisor |

## Other rules
- An absence runs from midnight on its first day to the midnight after its last, in the team's time zone. One that's entered for today begins at once, and none can begin on a day that has passed.
- An absence can be canceled until it begins. After that it can be changed or ended early, and its first day is fixed. It shows only its latest stand-in, while its account names everyone who helped.
- While the supervisor is away, their own conversations follow their stand-in, like anyone's. Work that falls to them stays with them, so it could sit. The Team screen warns of that, and an admin can appoint another supervisor.
- The chain is followed even if it ends at the person who asked, who is then responsible for their own request.
- Work isn't private from the supervisor or an admin, who can arrange to read it, as README.md describes. Its owner isn't told.
- A former stand-in or owner sees how much open work the owner has, and its longest wait, like the rest of the team. From those they can tell that something was started, answered, settled or reopened, and when, but not what was written. Neither says which conversation it is, or who asked.
- Someone who is away and only passes work along the chain doesn't see it.
- While a page can't reach the server, it hides the conversations and briefings that its user only has as a stand-in, since it can't tell whether the absence has ended. It also does once it has had no news for 30 seconds, as behind a save that's very slow, or after the device has slept.
- A reply or a note that was typed and left is back in its box when its writer returns to the conversation. If it can't be, as when the handover form was open or the conversation is no longer with them, a notice there quotes it. It's kept for up to a day, and not past signing out.
- People can still read and answer their own conversations while they're away. That doesn't make them responsible.
- A reply to a settled conversation reopens it.
- On any screen, a conversation opens at its newest message, and keeps up with new ones unless the reader has scrolled up. If the window is too short for its heading as well, that's reached by scrolling up.
- Whoever is responsible for a conversation reads "You are responsible" there, in place of their name.
- A handover gives the new owner the conversation with all its messages and notes. It doesn't go back when an absence ends or a leaver rejoins. The new owner can be away, and the form says who would be responsible today.
- Whoever hands over can add a note, unless they're the asker. They're then taken to their inbox. After a refusal, the form keeps what was typed.
- A handover adds a dated line, which the asker sees too. It counts as a message for unread marks and the order of lists and accounts, and a list shows it as the preview. It isn't a reply or an answer, isn't searched, and isn't counted in the daily allowance.
- A message's byline goes by whose the conversation was when it was written.
- The former owner and their stand-in lose a conversation at its handover, unless they asked it or the new owner's chain ends at them. It goes from their screens within seconds. An owner's screen that's offline keeps what it had.
- The chain runs out at someone who has left the team, by being disabled or made a colleague. Their own open work goes to the supervisor, and their personal conversations go to nobody.
- The supervisor keeps what they've settled for a leaver for as long as that person is off the team, unless it was during an absence that has ended.
- While someone is off the team, the work that they own, open or settled, is refused as if it didn't exist, and is in none of their lists, counts or searches. It goes from their screen within seconds, unless that's offline. They aren't offered the accounts of their absences, and can't open or review them. If they rejoin, all that hasn't been handed over comes back, with what was written meanwhile.
- Anyone who confirms an email address is a colleague, unless share/joining.stet says that people have to be invited.
- Nobody can join or be invited with an address that has any character outside ASCII, and no mail is sent to it. A domain's xn-- spelling is allowed, and is shown as it is. Accounts that already have such an address go on working.
- Someone who has been invited isn't on the team until they've accepted.
- The first admin is the supervisor until an admin appoints another.
- A conversation is unread for someone if another person wrote last, and they haven't opened it since.
- An open conversation is waiting if its last message is the asker's. The wait begins at the asker's first message since anyone else replied or it was last settled. Notes and handover lines aren't messages here, and an asker who is also the stand-in still writes as the asker. It's counted in whole days of 24 hours, rounded down, weekends included.
- The inbox marks each conversation that has waited a day or more, as in "Waiting 2 days", whether it's the reader's own or one that they're covering. That includes their personal ones, even while those are held. Sent, Settled and search results have no such mark.
- "Longest wait" in the Team table is the longest among the work that the person owns, whoever is covering it or looking. Personal conversations never count. It's empty if none has waited a day, and sorts by length, with empty as the shortest.
- An account says how things stood when the absence ended, and marks what has been settled or reopened since. What's saved in that very millisecond counts as part of the absence, apart from a handover that's made once it's over, and whatever follows that. The account can be read from the absence's first day.
- Work that was someone else's when the absence ended is under "Handed on", as it stood at the last handover that took it from them in that absence. That heading, and its figure in the welcome, appear only if there's any. An item under another heading that's someone else's by now is marked as handed on since.
- An item in an account that the person can no longer open has no link, and no mark of being settled or reopened since.
- An account counts helpers only for replying and settling while the conversation was that person's. Handing it over doesn't make someone a helper.
- Every personal conversation that was open during an absence counts as held, even if its owner answered it while away.
- A settled conversation stays in its sender's Sent list until they've read it, for up to 30 days.
- Someone who isn't on the team can send up to 300 messages, and 1 MB in all, from each account in any 24 hours. That counts their answers to personal conversations, and what they wrote in those hours before they left the team.
- A search can have up to 200 characters.
- A name can be in any script. In joining, inviting and renaming, one is refused if it has @, or a character that sets the direction of text (U+061C, U+200E, U+200F, U+202A to U+202E, U+2066 to U+2069). One that was saved earlier stays, and is shown to others without those characters, though with any @.
- People choose their own names, which needn't differ. So the address that someone signs in with is beside their name, for screen readers too, on the cards in New conversation, in the lists of stand-ins and of new owners, in the Team table, and at the top of someone else's absences screen. Namesakes are listed in the order of their addresses. A long address wraps, and the chosen one is repeated under a list, which can cut it off.
- A conversation's heading has the addresses of both its people, even once its owner has left. The Team table and the absences screen have a leaver's for as long as they have work open.
- A colleague learns only the addresses of the team, and of those they have conversations with.
