# Chip In What You Can

This web app collects for a colleague's gift without asking anyone for more than they'd like to pay. Everyone names a private limit, and the organizer chooses a gift that the limits cover. Its price is split evenly, except that people with lower limits stop at theirs. The app moves no money.

## Try a collection
You need Stet, and Node 22.15 or later. Start the server, and open http://127.0.0.1:8080.

    stet run

1. Press **Create an account**, enter ann@example.com, the name Ann and a password such as `a-long-password`, and press **Join**. The server prints its email in the terminal, so enter the code from there, and press **Join** again.
2. Press **Start a collection**, say that it's for Priya, and press **Start collecting**.
3. Enter a limit of 50, and press **Save limit**. Enter the gift Teapot at 85, and press **Add idea**. It's out of reach so far.
4. Press **Copy link**, and then **Sign out**.
5. Open the link, create an account for Bo as you did for Ann, and press **Count me in**. Save a limit of 40, and sign out. Do the same for Cy, with a limit of 10.
6. Sign in as Ann, and open the collection. The teapot is now affordable, so press **Choose**, and then **Choose it**. Her share is $37.50.
7. Sign in as each of the others. Bo's share is $37.50, and Cy's is $10.00. Once they've paid Ann, each opens the collection and presses **Mark as paid**.

Ann can also send a reminder, change the price or undo the choice. The app keeps a *record* of what each person has paid so far, and tells them the difference. NOTES.md has the rules.

## What's proved
- The shares add up to the price, none is over its limit, and nobody pays over a cent more than someone who is below their limit. The share that you're told is your part of that split.
- A gift is chosen, or given a new price, only if the limits cover it and none is a disabled account's. The limits can't change while it's chosen.
- While a gift is chosen, your record, plus what's left to pay, less what you're to get back, is exactly your share. A new price or an undo clears the marks, and changes nobody's record.
- Only your own requests set your limit, mark your share or change your record, though a removal or a deletion can erase them.
- Only the organizer changes the details, the gifts or the choice, or sends a reminder, and reminders are at least 24 hours apart.
- A collection isn't deleted while a share is unmarked or, with no gift chosen, while anyone has a record.
- Others' limits and records make no difference to the replies that you get about collections, apart from what's affordable and your own shares, past and present.

The proofs trust Stet's store and sign-in, and end at the server's reply. They don't rule out a request that panics or never ends, or cover data that another release saved. src/privacy.tests lists the routes that the proof of privacy leaves out, such as those for accounts.

## What's only tested
The screens, the emails, the accounts and who gets the odd cents are only tested. So are races, crashes, opening older data, and that only the organizer sees who has paid. That a held-up request never overrules a later one is tested, and only partly proved. This runs all the proofs and tests:

    stet prove --thorough && stet test --thorough --scripts

## Limits
- Someone can work out a limit by trying many limits or prices, or from their own share. In a group of two, one share gives away the other. The page warns everyone before they answer.
- A refund shows its amount to the organizer, who has to hand it over.
- The app only knows of money that's marked, or entered with "Correct what I've paid". Nobody checks the amount.
- Someone with a record who never comes back keeps a collection open, unless their account is disabled.
- Someone who pays and is then disabled stops any change of price.
- Nobody can take over from an organizer. If she's disabled, the screens take up to two seconds to notice, and can't hide payment details in her note to the group.
- A reminder can go to someone with nothing left to pay, since leaving them out would tell the organizer about their share.
- The organizer isn't told when mail doesn't go, and deleting a collection drops its held-up mail. An email is given up after three days, and can arrive twice after a crash.
- Old news can arrive last if the mail relay reorders emails, or takes one long after the server has lost touch with it. Reminders aren't kept in order with other emails.
- Two people with one name look the same.
- Someone whose invitation has lapsed can't join until they're invited again.
- With no TLS, a sixth open window holds up saving.
- An erased limit can stay in the server's files for two days, and in any backup.
- Anyone can create an account, so many accounts can fill a server. To have staff invite people at /people instead, set `anyone_may_join` to false in share/joining.stet, build again, and add an admin.

## Putting it online
Stet's pages are experimental. Run `stet release --verify --target x86_64-linux-gnu` and then `stet deploy docker`, and ship everything in out/ with these settings. `stet doc DEPLOY BACKUPS` has the rest.
- HOST=0.0.0.0 serves other machines, PORT is 8080 by default, and HOSTS lists the site's names, separated by commas.
- STET_BEHIND_PROXY=https says that a proxy handles TLS. With `none`, passwords and cookies travel unencrypted.
- DATA is the folder that it saves in. After the first start, set DATA_THERE=1, so that it won't start empty if that's missing. Back it up with `out/backup --from FOLDER --to NEW_FOLDER`, and never with cp.
- ADMIN_EMAIL, which should be yours, and ADMIN_PASSWORD add an admin. Admins only look after accounts, and any can demote or disable another.
- SMTP is the mail relay's HOST:PORT, or `log` to print the mail. SMTP_LOGIN is user:password@HOST if the relay needs one, MAIL_FROM is the sender, and SITE_URL is where links lead.

## The code
AGENTS.md says where to start. The page leaves out Stet's extra/data_table, since its lists are short and have nothing to sort, and widgets/tabs, since the card is a screen of its own, to link to and print.
