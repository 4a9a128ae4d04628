# Reviews

## 2027-01-08, at 9930461
**No bug found.**

### What was tried
- **The built server, with a stand-in mail relay.** A stranger and an admin on ten routes, 16 reminders at once, and the collection of 200 people. Sixty rounds of five people marking, repricing and undoing at once, with six kills, after which the shares still added up, were fair and kept within the limits. Odd text in names, gifts and addresses. A relay that's slow, or refuses one mailbox, and one collection's news while another is over its allowance.
- **The page, in scenes and pictures.** Amounts such as "12,50", "1.000" and "1e3", odd dates and links, double presses, and lost or repeated requests. A price or a choice that changes while a question is open or the tab is hidden. Long names on a phone, and the printed card.

### For the owner to decide
Each of these was seen, and could hurt someone, but no rule forbids it. The worst is first. Unless it says otherwise, Ann organizes, the limits are Ann 50, Bo 40 and Cy 10, and Teapot is chosen at 85.

1. **Money that's handed over but not yet marked is forgotten.** Bo pays Ann 37.50, and she changes the price to 91 before he marks it. His mark is refused, and he's asked for the whole 40.00, with no way to record the 37.50. If she then undoes the choice, she can delete the collection with no word about his money.
2. **Any contributor can work out a limit to the cent, unseen.** With nothing chosen, Ann's limit at 50 and a gift at 200, Bo tried 14 limits of his own before Cy answered, and 14 after. What was affordable gave him Cy's 13.37. Nothing slows the tries, and nobody is told of them. README.md and the page warn of this.
3. **A disabled organizer's collection still asks for money.** After Ann's account is disabled, Bo is still asked for his 37.50. He isn't told that she's gone and can't leave, and nobody can take the collection over.
4. **A slow relay can deliver old news last.** Ann undoes the choice, and the relay takes 10 seconds over that email. She chooses again after 4. Bo gets "A gift has been chosen", and then "Please hold off paying", though he has a share to pay. The reverse happens too. The emails' Date headers are in the right order.
5. **A held-up edit can bring back old payment details.** Ann saves "How to pay you" on a laptop that's offline. On her phone she saves the same, and then takes it back. When the laptop reconnects, its edit is saved, and Bo is given those details. NOTES.md allows this for details, gifts and messages.
6. **The organizer isn't told when mail doesn't go.** She reads "Reminded Cy", and uses up her 24 hours, on a server that knows that it can't send mail because SITE_URL isn't set. That email went once the setting was fixed. She reads the same for an address that the relay refuses. After an outage of 74 hours, "A gift has been chosen" never went.
7. **One person who never comes back keeps a collection open.** Bo marks, and Ann undoes the choice. Until he answers or is disabled, she can't remove him or delete it. The owner has already declined write-offs.
8. **A reminder goes to people who owe nothing.** Bo and Cy mark, and the price drops to 27. Both are due a refund, and Ann reads "Reminded Bo and Cy". The ticket reminds only those with money to pay. This is the open question in NOTES.md.
9. **An invitation that has lapsed stops its address from joining.** Anyone may create an account, but someone whom staff invited 200 hours ago is refused, and told to ask to be invited again.

Two other gaps that README.md names are as it says. A kill just as the relay took a reminder sent it twice, and an erased limit was still in the store's files at first, and gone 50 hours later.

## 2027-01-08, second review, at e97b97a
**No bug found.** The code is as it was for the review above, so this one looked elsewhere.

### What was tried
- **Chromium, on the built server.** Two people on one browser, with Back and a second tab after a sign-out. A session that ends while a question is open, and someone who is removed while typing. Presses and price changes before a slow page's script has loaded. Amounts typed in six locales. Joining with a mistyped address, a wrong code and a reload. Another site that posts to the app or frames it. Plain HTTP on a local network, an outage of 70 seconds, and a card of 200 messages printed from dark mode.
- **The built server.** One person's request key sent by another, and 1,800 pages drawn for three people at once, none with another's limit. Inviting or withdrawing an account that's in use, a reset link for a disabled one, and an ADMIN_EMAIL that's taken. A SITE_URL with a path or a final slash. Twenty mailboxes that say "try later" among ten good ones, which held those up for 24 seconds at most. Fifty collections of 200 people, where the home screen took 0.03 seconds and a new price 0.11.
- **The data folder.** A second server on it is refused, and a link to it works. An emptied journal is refused. One that's cut short opens without its last changes, and the log warns of that.
- **Scenes.** Six ways of coming back to an open page after the price has changed, each of which stopped the mark. A limit that's changed again while it's being saved, or just as a gift is chosen. Random presses by an organizer and a contributor.

### For the owner to decide
These are in addition to the nine above, and begin in the same way. Each was seen, and no rule forbids it. The worst is first.

1. **A refund that's handed over but not yet marked is offered again.** Bo pays and marks 37.50, and the price drops to 70, so he's to get 7.50 back. Ann hands that over, and corrects the price to 72 before he marks. He's then told to get 6.50 back, when he really owes 1.00, and he can't record the refund. This is the first case above, with Ann as the loser.
2. **After a reload, the page doesn't say that the price has changed.** Bo reads 37.50 and goes off to pay it. Ann changes the price to 70, and his tab is reloaded, as a phone may do. It shows 30.00 with no notice, and his first press of "Mark as paid" records 30.00, so nobody is told of the 7.50 that he's owed. A tab that stayed open stops that press. After a reload, only the email tells him.
3. **Someone who pays and is then disabled freezes the price.** Cy marks his 10.00, and his account is disabled. Even a lower price is refused with "their share would go unpaid", though he has paid it. The only way on is to undo the choice, remove him and refund him, which leaves his part to the others. Rule 11 asks for this.
4. **Deleting a collection drops a held-up "Please hold off paying".** Bo gets "A gift has been chosen". While the relay is putting mail off, Ann undoes the choice and deletes the collection. When mail is back, Bo gets nothing, so his last email still points to a share. Its link says that the collection has been deleted, or that he isn't part of it.
5. **The organizer can't tell two people with one name apart.** A second account named "Bo" joins by the link. Ann's list has two rows with that name and no address, and a reminder names Bo twice. She could chase or remove the wrong one, and nobody can change their name. The person that the gift is for could join under a colleague's name in the same way.
6. **With no TLS, a sixth open window holds up saving.** With `STET_BEHIND_PROXY=none` on a local network, saving a limit took 0.2 seconds with five windows showing in one browser, and 24 seconds with six. On the server's own machine, eight were fine.
