# Reviews

## 2027-01-08, at 9930461
**No bug found.**

### What was tried
- **The built server, with a stand-in mail relay.** A stranger and an admin on ten routes, 16 reminders at once, and the collection of 200 people. Sixty rounds of five people marking, repricing and undoing at once, with six kills, after which the shares still added up, were fair and kept within the limits. Odd text in names, gifts and addresses. A relay that's slow, or refuses one mailbox, and one collection's news while another is over its allowance.
- **The page, in scenes and pictures.** Amounts such as "12,50", "1.000" and "1e3", odd dates and links, double presses, and lost or repeated requests. A price or a choice that changes while a question is open or the tab is hidden. Long names on a phone, and the printed card.

### For the owner to decide
Each of these was seen, and could hurt someone, but no rule forbids it. The worst is first. Unless it says otherwise, Ann organizes, the limits are Ann 50, Bo 40 and Cy 10, and Teapot is chosen at 85.

1. **Money that's handed over but not yet marked is forgotten.** Bo pays Ann 37.50, and she changes the price to 91 before he marks it. His mark is refused, and he's asked for the whole 40.00, with no way to record the 37.50. If she then undoes the choice, she can delete the collection with no word about his money.
2. **Any contributor can work out a limit to the cent, unseen.** With nothing chosen, Ann's limit at 50 and a gift at 200, Bo tried 14 limits of his own before Cy answered, and 14 after. What was affordable gave him Cy's 13.37. Nothing slows the tries, and nobody is told of them. README.md and the page warn of this.
3. **A disabled organizer's collection still asks for money.** After Ann's account is disabled, Bo is still asked for his 37.50. He isn't told that she's gone and can't leave, and nobody can take the collection over.
4. **A slow relay can deliver old news last.** Ann undoes the choice, and the relay takes 10 seconds over that email. She chooses again after 4. Bo gets "A gift has been chosen", and then "Please hold off paying", though he has a share to pay. The reverse happens too. The emails' Date headers are in the right order.
5. **A held-up edit can bring back old payment details.** Ann saves "How to pay you" on a laptop that's offline. On her phone she saves the same, and then takes it back. When the laptop reconnects, its edit is saved, and Bo is given those details. NOTES.md allows this for details, gifts and messages.
6. **The organizer isn't told when mail doesn't go.** She reads "Reminded Cy", and uses up her 24 hours, on a server that knows that it can't send mail because SITE_URL isn't set. That email went once the setting was fixed. She reads the same for an address that the relay refuses. After an outage of 74 hours, "A gift has been chosen" never went.
7. **One person who never comes back keeps a collection open.** Bo marks, and Ann undoes the choice. Until he answers or is disabled, she can't remove him or delete it. The owner has already declined write-offs.
8. **A reminder goes to people who owe nothing.** Bo and Cy mark, and the price drops to 27. Both are due a refund, and Ann reads "Reminded Bo and Cy". The ticket reminds only those with money to pay. This is the open question in NOTES.md.
9. **An invitation that has lapsed stops its address from joining.** Anyone may create an account, but someone whom staff invited 200 hours ago is refused, and told to ask to be invited again.

Two other gaps that README.md names are as it says. A kill just as the relay took a reminder sent it twice, and an erased limit was still in the store's files at first, and gone 50 hours later.
