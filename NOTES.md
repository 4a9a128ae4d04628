# Notes
Your *record* is what you've paid so far, going by the shares that you've marked and your corrections.

## Rules that always hold
1. Nobody is asked for more than their limit. While a gift is chosen, your record, plus what you're asked for, less what you're to get back, is exactly your share.
2. The shares add up to the price exactly. People who are below their limits pay within a cent of each other, and nobody pays over a cent more than they do.
3. A gift is chosen, or its price changed, only if the limits cover the price at that moment, and none of them is a disabled account's, even a limit of zero.
4. If a gift is chosen with nothing else changed, your share is within the range that you were shown. The limits are then locked, so a share changes only with the price.
5. No screen, reply or email lists another person's limit, share or record, or a total. Others' limits and records make no difference to what you're told, apart from what's affordable and your own shares, past and present.
6. Only you set your limit, and only you mark or unmark your share, though a new price or an undo clears every mark.
7. Only you change your record, and correcting it changes nobody's limit or share. It otherwise goes only when you're removed while disabled, or the collection is deleted with every share marked.
8. A collection with a chosen gift isn't deleted while any share is unmarked, and one without isn't deleted while anyone has a record. A share or a record of zero counts like any other.
9. Only the organizer changes a collection, its gifts or its choice. Its currency never changes.
10. Nobody starts a collection while they organize 50 or more. Joining doesn't count.
11. Only the organizer sends a reminder, and never within 24 hours of asking for the collection's last, even across a restart or a change of gift. It changes no limit, share, mark or record.
12. Nobody is told to pay a disabled organizer. Until she's enabled, the collection and the home screen say "Ann's account is disabled, so please hold off paying", and the home screen has "On hold" in place of an amount to pay. Shares, records, refunds and buttons still show. A held-up reminder about a share is dropped, but a held-up email about the choice is sent.
13. An edit of the details, a gift or a card message never overrules a later save. It's refused if that thing has been saved since the edit was begun, even unchanged or changed back, and the refusal keeps what was typed, to save again. Saving the chosen gift's price counts as saving that gift, and leaving counts as saving your message.

## Other rules
### People
- Anyone who is signed in and has a collection's link can see who it's for, and join. Without the link nobody can tell that it exists, not even staff or an admin.
- Everyone in it sees who has joined and answered, and how many have paid. Only the organizer sees the link, who has paid, whose account is disabled, and "Paid earlier" beside anyone with a record and no mark.
- Someone with no limit when the gift is chosen has no share. People can still join after that, to sign the card.
- The organizer can't leave, and someone with a share or a record can't leave or be removed. But while no gift is chosen, the organizer can remove a disabled account, record and all, after a question that says to return their money by hand.
- Leaving or being removed erases your limit, your heart and your message. A removal also replaces the link.
- Deleting a collection erases its limits, marks, records and card, and ends its link.

### Gifts and shares
- A limit or a correction is from 0 to 100,000, and a price from 0.01 to 100,000. A collection has up to 12 gifts and 200 people.
- A recipient has up to 60 characters, a gift's name 80, and a note or a card message 500. A blank message isn't on the card.
- The big day closes nothing. It can't be set to a day that has passed everywhere.
- Each person has one heart, which goes if its gift is removed. Hearts are counted, and not named.
- A gift's range runs from an even part of its price, among those who have named a limit and rounded down to the cent, to the whole price. Each end stops at your own limit, and equal ends show as one amount.
- Odd cents go to the oldest accounts that have room. Shares are worked out afresh each time, so a release that changed this would move cents in collections that are under way.
- While a gift is chosen, the details and its price can be edited, but nothing else about the gifts. A new price goes on the gift list too, and stays after an undo. Saving the same price clears no mark and sends no email.
- If a choice was saved before prices could change, the first gift that's just like it gets its new price.

### Paying
- With no record, an unmarked share above zero says to pay the organizer, by name, unless it's the organizer's own. A share of zero is marked as done by its owner, so that it looks like any other.
- Marking your share makes it your record, and unmarking puts back the one that you had before, or none. "I have it all back" erases your record and your mark at any time, after a question.
- "Correct what I've paid" makes an amount your record, even if it's over your limit, and clears your mark. Anyone with a limit can, once the collection has had a choice, even one that was undone.
- A record counts toward the next price or choice. You may set a limit that's lower than it.
- With a record and no mark, the collection and the home screen say "Pay Ann $2.50 more", "Get $7.50 back from Ann" or "Nothing more to pay", and the button reads "Mark as settled". The organizer reads "Put in $2.50 more" or "Take $7.50 back". Anyone else with money to get back is warned that asking shows its amount.
- After a new price, or any choice but the first, every unmarked share carries a notice on both screens, even if its amount is the same. It says to check your record before you mark.
- A choice that was undone before there were corrections doesn't count as one, for a correction or for the notice.
- A request to set a limit, choose, save the price, undo, mark or unmark, correct or erase a record, leave, remove someone or delete the collection is refused if its sender has done any of those there since their page was drawn. A mark, an unmarking, an undo or a price is also refused if its page showed an earlier price or choice, even if that price is back. A tab from an older release that doesn't name its sender's last decision counts as up to date.

### Email
- No email has an amount, or a subject that says who the gift is for. Nothing is sent to someone who has left or is disabled, even once they're back.
- A choice, a new price or an undo emails everyone else who has a limit. A collection sends one person six of these at once, and then one an hour, with the latest news. A restart starts that count again.
- Each of those waits until the relay has answered for that person's last, so that the latest news is taken last. If any are waiting when the server starts, it sends none for 15 seconds.
- A reminder emails everyone with no limit while no gift is chosen, and everyone with an unmarked share while one is, apart from the organizer and disabled accounts. It names the organizer and links to the collection. One that's held up is dropped if what it asks no longer applies, or the next takes its place. Reminders and the other emails don't replace each other, or share an allowance.
- The organizer is told who was reminded, in the order that they joined, with up to five names and a count of the rest. "Nobody needs reminding" doesn't count as a reminder. A try that's too early is refused even then, and says how long is left, rounded up to a minute.
