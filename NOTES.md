# Notes

## Open questions
- **Should a held-up email about the choice still go once the organizer is disabled?** Today it does, since it has no amount, doesn't say whom to pay, and links to a page that says to hold off. Dropping or rewording it would leave someone's last email untrue once she's enabled.

## Who may do what
- **A visitor** can create an account, sign in, and read how the split works.
- **Anyone signed in** can start a collection, and is then its organizer. With a collection's link they can see who it's for and join it. Without the link they can't tell that it exists.
- **A contributor** sees the gifts, which are affordable, who has joined and who has answered. They set their own limit, see a range for each affordable gift, see their own share of the chosen one and mark it as paid. They see their own record, which is what they've paid so far, and can correct or erase it. They see how many have paid, but not who, and whether the organizer's account is disabled, but nobody else's. They can pick a favorite gift and sign the card.
- **The organizer** is a contributor too. They also edit the details and the gifts, hand out the link, remove people, choose the gift, change its price, undo the choice, send a reminder, delete the collection, and see who has paid, who paid earlier and whose account is disabled. They see nobody else's limit, share or amount paid.
- **Staff and admins** look after accounts. That gives them no way into a collection.

## Rules that always hold
1. Nobody is asked for more than their limit.
2. People who are below their limits pay within a cent of each other, and nobody pays over a cent more than they do.
3. The shares add up to the price exactly.
4. A gift is chosen, or its price changed, only if the limits cover the price at that moment, whatever the organizer's screen showed.
5. No screen, reply or email lists another person's limit, share or amount paid, or a total. Others' limits, and the amounts that they've paid, make no difference to what you're told, apart from what's affordable and your own shares, past and present.
6. Only you can set your limit, and only you can mark or unmark your share as paid, though a price change or an undo clears every mark.
7. While a gift is chosen, the limits stay as they were, so a share changes only with the price.
8. A collection with a chosen gift isn't deleted while any share is unmarked, and one without isn't deleted while anyone has a record. A share or a record of zero counts like any other.
9. Only the organizer changes a collection, its gifts or its choice. Its currency never changes.
10. If a gift is chosen with nothing else changed, your share is within the range that you were shown for it.
11. No gift is chosen, and its price isn't changed, while a disabled account has a limit in its collection, even a limit of zero.
12. Nobody starts a collection while they organize 50 or more. Any that were saved beyond 50 stay, and joining doesn't count.
13. While a gift is chosen, what you've paid so far, plus what you're asked for, less what you're to get back, is exactly your share, and so within your limit.
14. Only you change your record, and correcting it changes nobody's limit or share. It otherwise goes only when you're removed while disabled, or the collection is deleted with every share marked.
15. Only the organizer sends a reminder, and never twice within 24 hours for one collection.
16. A reminder changes no limit, share, mark or record.
17. Nobody is told to pay a disabled organizer.
18. A held-up edit of the details, a gift or a card message never overrules a later one.

## Other rules
- A limit is from 0 to 100,000, and a price from 0.01 to 100,000. A collection has up to 12 gifts and 200 people.
- A range's low figure is the price divided by the number who have named a limit, rounded down to the cent, and its high figure is the price. Each stops at your own limit. If they're equal, one amount is shown.
- Disabling an account changes no limit, share, mark or record.
- While the organizer is disabled, the collection and the home screen tell everyone in it "Ann's account is disabled, so please hold off paying". Neither says to pay her, or how, and the home screen says "On hold" in place of an amount to pay. People still see their share, their record and any refund, and can do all that they could before. Nobody takes the collection over, and enabling her puts everything back.
- Marking your share makes it your record, even if it was marked before there were records. Unmarking puts back the record that you had before, or none. "I have it all back" erases your record and your mark at any time, after a question.
- "Correct what I've paid" makes an amount from 0 to 100,000 your record, even if it's zero or over your limit, and clears your mark. Anyone with a limit can, once the collection has had a choice, even one that was undone. A new price or an undo doesn't stop it.
- A record counts toward the next choice. You may set a limit that's lower than it.
- After a new price, or any choice but the first, every unmarked share carries a notice, in the collection and on the home screen, even if its amount is the same. It says to check what you've paid so far before you mark.
- A choice that was undone before there were corrections doesn't count as a choice, for a correction or for the notice.
- With no record, an unpaid share above zero says to pay the organizer, by name, unless it's the organizer's own.
- With a record and no mark, the collection and the home screen say "Pay Ann $2.50 more", "Get $7.50 back from Ann" or "Nothing more to pay". The organizer reads "Put in $2.50 more" or "Take $7.50 back". Anyone else with money to get back is warned that asking for it shows the organizer its amount.
- With a record and no mark, the button reads "Mark as settled", even for a share of zero.
- The organizer sees "Paid earlier" beside anyone with a record and no mark, whether or not a gift is chosen.
- Odd cents go to the oldest accounts that have room. Shares are worked out afresh each time, so a release that changed this would move cents in collections that are under way.
- Someone with no limit when the gift is chosen has no share. People can still join after that, to sign the card.
- A share of zero is marked as done by its owner, so that it looks like any other.
- Someone with a share or a record can't leave or be removed, and the organizer can never leave. Leaving erases your limit, your heart and your message.
- While no gift is chosen, the organizer can remove a disabled account, record and all, after a question that says to return their money by hand. There's no write-off, so anyone else who has a record and never comes back keeps the collection open.
- A request to set a limit, choose, change the price, undo, mark or unmark, correct or erase a record, leave, remove someone or delete the collection is refused if its sender has done any of those in that collection since their page was drawn.
- An edit of the details, a gift or a card message is refused if that thing has been saved since the edit was begun, even unchanged or changed back. The refusal says why and keeps what was typed, which can then be saved. Saving the chosen gift's price counts as saving that gift, and leaving erases a message, so that counts too.
- A mark, an unmarking, an undo or a price change from a page that showed an earlier price or choice is refused, even if the price has changed back.
- If a choice was saved before prices could change, and two gifts on the list are just like it, the first of them gets its new price.
- Removing someone replaces the link.
- While a gift is chosen, the details and its price can be edited, but nothing else about the gifts. The new price is on the gift list too, and stays after an undo. Saving the same price changes no price, mark or record and sends no email, but it's a decision, so it outranks a new price that was held up.
- Deleting a collection erases its limits, marks, records and card, and ends its link.
- The big day closes nothing. It can't be set to a day that has passed everywhere.
- Each person has one heart. Hearts are counted, and not named.
- Choosing, changing the price or undoing the choice emails everyone else who has a limit. The email has no amounts. A collection sends one person six of these at once, and then one an hour, with the latest news. A restart starts that count again.
- A person's next email about the choice waits until the relay has answered for their last, so once mail has caught up, the last that it took describes the collection as it stands. If any are waiting when the server starts, it sends none for 15 seconds. Nothing is sent for a deleted collection, or to someone who has left or is disabled, even once they're back.
- A reminder emails everyone with no limit while no gift is chosen, and everyone with an unmarked share while one is, even with nothing left to pay, because privacy comes first. It skips the organizer and disabled accounts. The email names the organizer and links to the collection. It has no amounts, and its subject doesn't say who the gift is for.
- The organizer is told who was reminded, in the order that they joined, with up to five names and a count of the rest. "Nobody needs reminding" doesn't count as a reminder.
- The 24 hours run from when a reminder was asked for, across restarts and changes of gift. An earlier try is refused even if nobody needs reminding, and says how long is left, rounded up to a minute.
- A reminder that's held up is dropped if what it asks of that person no longer applies, or if it's about their share and the organizer is disabled, and the collection's next reminder takes its place. Reminders and the other emails don't replace each other, or use up each other's allowance.
