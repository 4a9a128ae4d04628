# Notes

## Open questions
- **What if a share is never marked, and another stays marked?** The mark blocks an undo, and the unmarked share blocks deleting, so the collection keeps one of its organizer's 50 places. That can happen when an account is disabled after the choice. Today the way out is for the others to unmark, or for that person to mark theirs once they're enabled again. The organizer could instead be allowed to write off a disabled account's share.

## Who may do what
- **A visitor** can create an account, sign in, and read how the split works.
- **Anyone signed in** can start a collection, and is then its organizer. With a collection's link they can see who it's for and join it. Without the link they can't tell that it exists.
- **A contributor** sees the gifts, which are affordable, who has joined and who has answered. They set their own limit, see a range for each affordable gift, see their own share of the chosen one and mark it as paid. They see how many have paid, but not who. They can pick a favorite gift and sign the card.
- **The organizer** is a contributor too. They also edit the details and the gifts, hand out the link, remove people, choose the gift, delete the collection, and see who has paid and whose account is disabled. They see nobody else's limit or share.
- **Staff and admins** look after accounts. That gives them no way into a collection.

## Rules that always hold
1. Nobody is asked for more than their limit.
2. People who are below their limits pay within a cent of each other, and nobody pays over a cent more than they do.
3. The shares add up to the price exactly.
4. A gift is chosen only if the limits cover its price at that moment, whatever the organizer's screen showed.
5. No screen, reply or email lists another person's limit or share. Others' limits make no difference to what you're told, apart from which gifts are affordable and your own share of the chosen gift.
6. Only you can set your limit, and only you can mark or unmark your share as paid.
7. While a gift is chosen, its price and the limits stay as they were, so nobody's share changes.
8. A choice isn't undone while any share is marked as paid, even a share of zero. A collection with a chosen gift isn't deleted while any share is unmarked.
9. Only the organizer changes a collection, its gifts or its choice. Its currency never changes.
10. If a gift is chosen with nothing else changed, your share is within the range that you were shown for it.
11. No gift is chosen while a disabled account has a limit in its collection, even a limit of zero.
12. Nobody starts a collection while they organize 50 or more. Any that were saved beyond 50 stay, and joining doesn't count.

## Other rules
- A limit is from 0 to 100,000, and a price from 0.01 to 100,000. A collection has up to 12 gifts and 200 people.
- A range's low figure is the price divided by the number who have named a limit, rounded down to the cent, and its high figure is the price. Each stops at your own limit. If they're equal, one amount is shown.
- Disabling an account changes no limit, share or mark. A disabled organizer's collection stays as it is.
- An unpaid share above zero says to pay the organizer, by name, unless it's the organizer's own.
- Odd cents go to the oldest accounts that have room. Shares are worked out afresh each time, so a release that changed this would move cents in collections that are under way.
- Someone with no limit when the gift is chosen has no share. People can still join after that, to sign the card.
- A share of zero is marked as done by its owner, so that it looks like any other.
- Someone with a share can't leave or be removed, and the organizer can never leave. Leaving erases your limit, your heart and your message.
- A request to set a limit, choose, mark or unmark, leave, remove someone or delete the collection is refused if its sender has done any of those in that collection since their page was drawn. An edit of a gift, the details or a message is only refused if the saved value differs.
- Removing someone replaces the link.
- While a gift is chosen, the details can be edited, but the gifts can't.
- Deleting a collection erases its limits, marks and card, and ends its link.
- The big day closes nothing. It can't be set to a day that has passed everywhere.
- Each person has one heart. Hearts are counted, and not named.
- Choosing, or undoing it, emails everyone else who has a limit. The email has no amounts. A collection sends one person six at once, and then one an hour, with the latest news. A restart starts that count again.
