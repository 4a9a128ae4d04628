# Chip In What You Can

A group gift collection. An organizer lists a few gifts for a colleague, and sends a link around. Everyone privately names the most they'd like to pay, and sees which gifts the group can afford and what each would cost them. The organizer chooses one, and each person gets an email, sees their own share and marks it as paid. People can also put a heart on their favorite gift, and sign a card to print. The app moves no money.

    stet run --watch    # serves it at http://127.0.0.1:8081, and prints the mail that it would send
    stet prove --thorough && stet test --thorough --scripts

It needs no settings, and Node 22.15 or later. Create an account with the code that's printed, and start a collection. A built server needs `SMTP=log` to print its mail.

## What's proved
- **The split.** For any price and limits, the shares add up to the price, none is over its limit, and nobody pays over a cent more than someone who is below their limit. There's a split exactly when the limits cover the price.
- **Your share.** The amount that the server works out for you is never more than your saved limit, and you get none if you haven't named one.
- **Every mutation** keeps these rules, which are also checked as each change is saved:
  - A gift is chosen only if it's affordable at that moment, by the same test that the list of gifts uses.
  - While a gift is chosen, its price and the collection's limits don't change.
  - Only you set your limit, and only you mark or unmark your share. Your limit is erased only if you leave or are removed.
  - A choice isn't undone, nor its collection deleted, while a share is marked as paid.
  - Only its organizer changes a collection, and its currency never changes.
- **Only three functions can open a saved limit,** all in src/access.stet. The compiler checks that.

The proofs are about calls that return, and they trust Stet's store.

## What's only tested
- That the split is given all of a collection's limits and no others, and that each person gets their own part of it.
- That no reply shows another person's limit or share. Tests play a scene twice with different limits, and compare what the others get from each query, and from each mutation that they find arguments for. What's affordable and your own share do depend on the others' limits, and NOTES.md says what someone could work out from them.
- That strangers are kept out, and that valid requests succeed.
- The screens and the emails, and what happens in a race, on a stale screen, after a lost reply and after a crash.

## Reading it
Start with NOTES.md and share/split.stet. src/state.stet has the data and its rules, and src/access.stet says who may do what. The other files in src/ export what the screens in site/src/ call.

The page uses Stet's look, icons, avatars, dialogs, menus and toasts. It leaves out extra/data_table, since gifts and people are short lists with no columns to sort or filter, and widgets/tabs, since the card is a screen of its own, to link to and print.

Anyone can create an account, unless share/joining.stet says otherwise. An admin is optional, and only looks after accounts. Any admin can demote or disable another.

## Putting it online
Stet's pages are experimental, and `stet doc KNOWN.pages` lists their known bugs.

For a hosting service, run `stet release --verify --target x86_64-linux-gnu` and then `stet deploy docker`, which adds a Dockerfile and out/backup. Ship everything in out/, and give it these settings. `stet doc DEPLOY BACKUPS` has the rest.
- HOST=0.0.0.0 serves other machines, and PORT is 8080 by default. HOSTS lists the names that people call it by, separated by commas, such as notes.example.com or a router's nas.lan or nas.fritz.box. The server refuses any other, apart from an address or a local name such as localhost.
- STET_BEHIND_PROXY=https says that a proxy in front of it handles TLS. With no proxy, as on a local network, set it to `none`. Passwords and cookies then travel unencrypted.
- DATA is the folder that it saves in, which has to be on a disk that lasts. After the first start, set DATA_THERE=1, so that it won't start empty if that disk is missing. Back it up with `out/backup --from FOLDER --to NEW_FOLDER`, and never with cp.
- ADMIN_EMAIL and ADMIN_PASSWORD add an admin. Use an address that's yours, since its mail can reset the password. If no admin can sign in, a new address adds another.
- SMTP is the mail relay's HOST:PORT, and SMTP_LOGIN is user:password@HOST if it needs a login. MAIL_FROM is the sender's address, and SITE_URL is where a mail's links lead.
