# Notes

## Open questions
- **May a contributor read the others' exact limits? Decide this before a release.** No screen lists one, but anyone in a group of any size can work them out unnoticed. Bo names a limit of 400 while a gift of 400 is listed. He'd pay 275, so the others' limits total 125. Flo's badge turns to Answered and he'd pay 267.50, so her limit is 7.50. We warn everyone that this can be done. Showing a share only after the choice would stop that, and the brief can be read that way. Someone who tried a few dozen limits or prices could still find a limit from what's affordable, unless such changes were rationed. In a group of two, the price less your share is always the other's share.
- **Should anyone be able to create an account? Decide this before it's public.** They can now, and there's no quota on collections. Four accounts filled a server with 256 MB in 24 seconds, and nobody else could then start a collection. share/joining.stet can make it by invitation. A quota alone would only take more accounts.
- **What happens when an account is disabled?** Its limit still counts and still shows as Answered, so a gift can be chosen with a share that nobody will see or pay. A disabled organizer's collection can't be handed over. Disabling could instead take them out of collections that have no choice yet.
- **May one person's mark block an undo for good?** It does now, even for a share of zero or a disabled account. A paid collection also can't be deleted or left, so its limits and its card are kept for ever. The organizer could instead be allowed to undo or delete it anyway, after a warning.
- **Does the organizer see the money arrive?** The app moves no money, and a bank transfer shows its amount. We suggest an envelope or a box when the organizer says how to pay.
- **May a limit be lowered after the choice?** We say no, since that would change what others owe after they may have paid. The organizer can undo the choice first.

## Who may do what
- **A visitor** can create an account, sign in, and read how the split works.
- **Anyone signed in** can start a collection, and is then its organizer. With a collection's link they can see who it's for and join it. Without the link they can't tell that it exists.
- **A contributor** sees the gifts, which are affordable, who has joined and who has answered. They set their own limit, see their own share and mark it as paid. They see how many have paid, but not who. They can pick a favorite gift and sign the card.
- **The organizer** is a contributor too. They also edit the details and the gifts, hand out the link, remove people, choose the gift and see who has paid. They see nobody else's limit or share.
- **Staff and admins** look after accounts. That gives them no way into a collection.

## Rules that always hold
1. Nobody is asked for more than their limit.
2. People who are below their limits pay within a cent of each other, and nobody pays over a cent more than they do.
3. The shares add up to the price exactly.
4. A gift is chosen only if the limits cover its price at that moment, whatever the organizer's screen showed.
5. No screen, reply or email lists another person's limit or share.
6. Only you can set your limit, and only you can mark or unmark your share as paid.
7. While a gift is chosen, its price and the limits stay as they were, so nobody's share changes.
8. A choice isn't undone, and its collection isn't deleted, while anyone's share is marked as paid.
9. Only the organizer changes a collection, its gifts or its choice. Its currency never changes.

## Other rules
- A limit is from 0 to 100,000, and a price from 0.01 to 100,000. A collection has up to 12 gifts and 200 people.
- Odd cents go to the oldest accounts that have room. Shares are worked out afresh each time, so a release that changed this would move cents in collections that are under way.
- Someone with no limit when the gift is chosen has no share. People can still join after that, to sign the card.
- A share of zero is marked as done by its owner, so that it looks like any other.
- Someone with a share can't leave or be removed, and the organizer can never leave. Leaving erases your limit, your heart and your message.
- A request to set a limit, choose, mark or unmark, leave or remove someone is refused if its sender has done any of those in that collection since their page was drawn. An edit of a gift, the details or a message is only refused if the saved value differs.
- Removing someone replaces the link.
- While a gift is chosen, the details can be edited, but the gifts can't, and the collection can't be deleted.
- The big day closes nothing. It can't be set to a day that has passed everywhere.
- Each person has one heart. Hearts are counted, and not named.
- Choosing, or undoing it, emails everyone else who has a limit. The email has no amounts. A collection sends one person six at once, and then one an hour, with the latest news. A restart starts that count again.
