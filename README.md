# Chip In What You Can

A group gift collection. An organizer lists a few gifts for a colleague, and sends a link around. Everyone privately names the most they'd like to pay, and sees which gifts the group can afford and the least and the most that each could cost them. The organizer chooses one, and each person gets an email, sees their own share and marks it as paid. If the price changes or the choice is undone, the app remembers what each person has paid so far, and tells them the difference. Anyone can correct that amount for themselves. Once in 24 hours, the organizer can email a reminder to those who haven't named a limit or marked their share. People can also put a heart on their favorite gift, and sign a card to print. The app moves no money.

    stet run --watch    # serves it at http://127.0.0.1:8081, and prints the mail that it would send
    stet prove --thorough && stet test --thorough --scripts

It needs no settings, and Node 22.15 or later. Create an account with the code that's printed, and start a collection. A built server needs `SMTP=log` to print its mail.

## What it doesn't prevent
- **A limit can be worked out.** Someone in the group can learn one by trying many limits or prices to see what's affordable, or from their share of a chosen gift. In a group of two, the price less your share is the other's share. The page warns everyone before they answer.
- **The app only knows of money that's marked or entered.** Someone who pays or has a refund, and doesn't mark it before the price or the gift changes, has to use "Correct what I've paid". Nobody checks the amount.
- **A refund shows its amount to the organizer,** who has to hand it over. The page warns of that too.
- **Someone with a record who never comes back keeps a collection open,** unless their account is disabled. There's no write-off.
- **The screens take up to two seconds to notice that an organizer is disabled,** and can't hide payment details that she put in her note to the group.
- **A reminder can go to someone with nothing left to pay,** until they mark their share. Leaving them out would tell the organizer about that share.
- **An email can arrive twice,** if the server stops just as the mail relay takes it. One that can't be sent for three days is given up.
- **Old news can still arrive last** if the relay takes an email long after the server has lost touch with it, such as over 15 seconds after a restart, or if it delivers them in another order than it took them. Reminders aren't kept in order with the other emails.
- **Many accounts can still fill a server.** Anyone can create one, and each may organize 50 collections at a time. To require invitations, set `anyone_may_join` to false in share/joining.stet, build again, and add an admin with ADMIN_EMAIL and ADMIN_PASSWORD. Staff and admins then invite each person at /people.

## What's proved
Your *record* is what you've paid so far, going by the shares that you've marked and your corrections. Your page is *up to date* if you've made no other decision about money in that collection since it was drawn.

- **The split.** For any price and limits, the shares add up to the price, none is over its limit, and nobody pays over a cent more than someone who is below their limit. There's a split exactly when the limits cover the price.
- **Your share,** in the collection and on the home screen, is your own part of that split, over all of your collection's limits and no others. Everyone who has named a limit has a share of the chosen gift, and nobody else does. The home screen leaves out none of your collections.
- **Settling up.** While a gift is chosen, what you've paid so far, plus what you're asked for, less what you're to get back, is exactly your share. You're given a difference just when you have a record and no mark, in the collection and on the home screen, though that leaves out what you'd pay a disabled organizer.
- **The range for a gift.** Everyone who has named a limit gets one for each affordable gift, with the figures that NOTES.md gives. If that gift is chosen while the limits are the same, their share is within it.
- **Your limit** is the one that you sent, and you're shown it whenever you have one. Until a gift is chosen, a request from an up-to-date page can set it to any amount in range, and that changes no other limit.
- **Marking your share** makes it your record, and unmarking puts back what you had paid earlier. Either is saved only for the choice that your request names, and your share is then shown that way. That a valid request succeeds is only tested.
- **Correcting what you've paid** succeeds exactly when you have a limit, the collection has had a choice, and your page is up to date. The amount is then your record, and you have no mark. It changes nobody's limit or share, and no other mark or record.
- **The notice of a change** comes with your share, in the collection and on the home screen, exactly when that's unmarked and there has been a new price or an earlier choice.
- **A disabled organizer.** The collection and the home screen are told that it's on hold exactly while its organizer is disabled, and the home screen is then given no amount to pay. That the collection then leaves out whom to pay, and how, is only tested.
- **An edit of the details, a gift or a card message** is saved only if it was begun at that thing's current revision. That each save makes a new revision is checked as it runs or tested, as below.
- **"I have it all back"** succeeds for any contributor whose page is up to date, and leaves them no record or mark.
- **Choosing** succeeds exactly when the organizer asks from an up-to-date page, nothing is chosen yet, the gift is as they saw it, the collection's limits cover its price, and none of them is a disabled account's. The list of gifts calls a gift affordable by the same total.
- **Changing the price** succeeds exactly when the organizer asks from an up-to-date page that shows the current choice, and either the price is the same, or the limits cover it and none is a disabled account's. A new price goes on the gift list too. The same price changes no gift, mark or record.
- **Undoing** succeeds exactly when the organizer asks from an up-to-date page that shows the current choice. Like a new price, it clears every mark in the collection, and changes nobody's record there.
- **Nobody leaves with a record.** Someone who has one is removed only while they're disabled and no gift is chosen, by a request that says that their money will be returned.
- **Deleting** succeeds exactly when the organizer asks from an up-to-date page, and there's nothing to settle: with a gift chosen, every share is marked, and with none, nobody has a record. It leaves none of the collection's limits, marks, records or messages.
- **A reminder** is accepted exactly when the organizer asks, and the collection's last one was at least 24 hours ago by the server's clock. The organizer is told the names of just those who haven't named a limit or, with a gift chosen, haven't marked their share, apart from themselves and disabled accounts. If it's refused or there's nobody, nothing is saved or queued. Otherwise its time is saved. It changes no limit, share, mark or record. The order of the names is only tested.
- **Others' limits, and the amounts that they've paid, make no difference to what you're told,** apart from what's affordable and your own shares, past and present. That covers the server's replies and refusals to every request about collections, as listed in src/privacy.stet, whoever you are, before and after a choice. None of those requests copies a limit, a share or a record to where someone else would be shown it.
- **Every change** keeps these rules, which are also checked as it's saved:
  - A gift is chosen, or given a new price, only if its collection's limits cover it at that moment, and none of them is a disabled account's.
  - While a gift is chosen, its name, its link and the collection's limits can't change. So a share changes only with the price.
  - Only you set your limit, and only you mark or unmark your share, though the mark goes with a new price, an undo or a deleted collection. Your limit is erased if you leave or are removed, or the collection is deleted, and at no other time.
  - A collection remembers that it has had a new price or an undo, from the first one on.
  - No mark outlasts the choice or the price that it was for.
  - Only you change your record. It otherwise goes only when you're removed while disabled and no gift is chosen, or the collection is deleted with every share marked.
  - A collection with a chosen gift isn't deleted while a share is unmarked.
  - Only its organizer changes a collection's details, gifts, choice or invitation link. Its currency never changes.
  - Nothing cuts short the 24 hours after a reminder, not even a change of gift.
  - Nobody starts a collection while they organize 50 or more.
- **Only six functions can read a saved limit or record,** and only the rules above and eight of the server's requests can use them. The email code can't. Nor can other code find one out through an index, or by comparing it with a guess. The compiler checks that, in code that's added later too.

### Where the proofs stop
- They don't rule out a request that panics or never ends, and they trust Stet's store and its sign-in. They end at the server's reply, so they say nothing of the page, or of how long a reply takes.
- **Noticing that a page is out of date is only tested.** The proofs show that the server compares the page's ids for your last decision and for the choice with its own. They don't show that each decision, choice or new price gets a new id. A request with no id for your last decision, as from an older release's tab, counts as up to date.
- **Emails are only tested:** who gets one, how often, in what order, and that it has no amounts.
- **"Only you" means a request that you sent.** It isn't proved that your other requests, such as signing the card, leave your own limit, mark and record alone.
- The gift, price and currency shown above your share, and "Everyone has paid", are only tested.
- The rules are about this build's changes. Of the rows that another release saved, a start only checks that each record has a limit, each limit a contributor, and each contributor a collection.
- "Erased" means gone from its table. A limit can stay for a day in the reply that's kept to answer a repeated request, for a day more in the store's files, and in any backup.
- The proof of privacy leaves out the routes that src/privacy.tests exempts, each by name and with a reason. Two are the home screen and the list of people, for which the proof covers all but the two lines that fetch the data. A test fails for any other route that the proof doesn't cover, and names it.

## What's only checked as it runs
- That only staff set someone else's name.
- That a chosen gift is still covered, and that a limit or a record is its owner's, whenever an amount is worked out. The rules above keep the first two true. If any were false, the call would panic and give no amount.
- That the chosen gift is still on the list when its price is saved.
- That no change to the details, a gift or a card message keeps its revision.

## What's only tested
- That the running server tells people what the proofs say. Generated steps, with restarts and disabled accounts, are compared with a plain model. That also tests who gets the odd cents, the counts of who has paid, and the order in which a reminder names people.
- That no route at all leaks a limit, a share or an amount paid. Tests play a scene twice with different limits, and compare what's sent to the organizer, fellow contributors, someone who hasn't answered, a latecomer and strangers.
- That only the organizer sees who has paid, who paid earlier and whose account is disabled, that strangers are kept out of every route, that valid requests succeed, such as starting a 50th collection, and that none panics. The search for a request that panics doesn't reach withdrawing an invitation or setting a password by a link, which have plain scenes.
- That a request that was held up doesn't overrule its sender's later decision about money, and that a request for an earlier price is refused even when that price is back.
- That an edit is refused after any later save of the same thing, even one that changed nothing, that it keeps what was typed, and that nothing else stops it.
- That whoever corrects their record and does as the page says has handed over exactly their share.
- That of two gifts that look alike, the chosen one gets the new price.
- That data from the release before records opens, with its marks counted as paid in full. test/upgrade.py has a copy. test/upgrade_reminders.py opens data from the release before reminders, and sends one. test/upgrade_notice.py does the like for corrections, the notice and revisions.
- That nobody is flooded with email about a collection, and that the latest news is still sent, and is the last that a slow relay takes.
- That each person who is named gets one reminder and nobody else does, that one that's held up is dropped if it no longer applies or would chase money for a disabled organizer, and that reminders and the other emails don't replace or hold up each other.
- The screens and the emails' wording, and what happens in a race, on a stale screen, after a lost reply and after a crash. That the paid bar fills its track was only checked in pictures.

## Reading it
Start with NOTES.md and share/split.stet. src/state.stet has the data and its rules, src/access.stet says who may do what, and src/ledger.stet opens the limits and records. src/amounts.stet and src/privacy.stet are only for proofs, and never run. The other files in src/ export what the screens in site/src/ call.

The page uses Stet's look, icons, avatars, dialogs, menus and toasts. It leaves out extra/data_table, since gifts and people are short lists with no columns to sort or filter, and widgets/tabs, since the card is a screen of its own, to link to and print.

An admin is optional, and only looks after accounts. Any admin can demote or disable another.

## Putting it online
Stet's pages are experimental, and `stet doc KNOWN.pages` lists their known bugs.

For a hosting service, run `stet release --verify --target x86_64-linux-gnu` and then `stet deploy docker`, which adds a Dockerfile and out/backup. Ship everything in out/, and give it these settings. `stet doc DEPLOY BACKUPS` has the rest.
- HOST=0.0.0.0 serves other machines, and PORT is 8080 by default. HOSTS lists the names that people call it by, separated by commas, such as notes.example.com or a router's nas.lan or nas.fritz.box. The server refuses any other, apart from an address or a local name such as localhost.
- STET_BEHIND_PROXY=https says that a proxy in front of it handles TLS. With no proxy, as on a local network, set it to `none`. Passwords and cookies then travel unencrypted.
- DATA is the folder that it saves in, which has to be on a disk that lasts. After the first start, set DATA_THERE=1, so that it won't start empty if that disk is missing. Back it up with `out/backup --from FOLDER --to NEW_FOLDER`, and never with cp.
- ADMIN_EMAIL and ADMIN_PASSWORD add an admin. Use an address that's yours, since its mail can reset the password. If no admin can sign in, a new address adds another.
- SMTP is the mail relay's HOST:PORT, and SMTP_LOGIN is user:password@HOST if it needs a login. MAIL_FROM is the sender's address, and SITE_URL is where a mail's links lead.
