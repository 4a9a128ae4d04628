// What the server saves. rules.stet says how it may change, and access.stet says who may see it.
//
// The code has four words for money:
// - A limit is the most that someone would like to pay.
// - A share is their part of the chosen gift's price. It's worked out, and not saved.
// - A mark says that they've paid their share. It has no amount.
// - A record is what they've paid so far: their share while that's marked, and otherwise their
//   saved record, if they have one.
import time
import server/members
import server/private_rows { Private }
import server/saved_state
import server/store
import ../share/money { Currency, Limit, Money, Price }
import ../share/occasions { Occasion }
import ./roles { Role }
import ./rules

// A form shows the message that follows each `where`.
pub type UserName = Text
  where not it.is_blank() and it.char_count() <= 100, "Enter a name of up to 100 characters."

pub type Recipient = Text
  where not it.is_blank() and it.char_count() <= 60, "Say who it's for, in up to 60 characters."

pub type Note = Text where it.char_count() <= 500, "Keep this to 500 characters."

// What the organizer says about a collection. `day` is when the gift is to be given.
pub data Details {
  recipient: Recipient,
  occasion: Occasion = :birthday,
  day: time.Date? = none,
  note: Note = "",
  how_to_pay: Note = "",
}

pub type GiftName = Text
  where not it.is_blank() and it.char_count() <= 80, "Name the gift, in up to 80 characters."

pub type ShopLink = Text
  where it.size <= 2_000 and (it.starts_with("https://") or it.starts_with("http://")),
    "Paste an address that begins with https://."

pub data Idea { name: GiftName, price: Price, link: ShopLink? = none }
pub data Gift { key id: Text, idea: Idea }

// Shares follow from this price and the limits, which are locked. A new price makes a new choice,
// and `id` tells it from any earlier one. Choices that older releases saved have no `gift_id`.
pub data Choice { id: Text, idea: Idea, gift_id: Text? = none, is_repriced: Bool = false }

// Whoever has `invite_code` may join. `reminded_at` is when its last reminder was asked for.
// `had_earlier_choice` is true from its first undo on. revisions.stet explains
// `details_revision`.
pub data Collection {
  organizer_id: Text,
  currency: Currency,
  details: Details,
  invite_code: Text,
  gifts: List<Gift> = [],
  choice: Choice? = none,
  reminded_at: Moment? = none,
  had_earlier_choice: Bool = false,
  details_revision: Text = "",
}

// Whether anyone can have been asked for a share of another price or choice.
pub fn Collection.has_changed(self) -> Bool { @had_earlier_choice or @choice?.is_repriced == true }

pub data CollectionIndexes { invite_code: store.Index<Text>, organizer: store.Index<Text> }

pub CollectionIndexes is store.Indexes<Text, Collection> {
  fn add_keys(edit self, _id: Text, collection: Collection) {
    @invite_code.add_unique(collection.invite_code)
    @organizer.add(collection.organizer_id)
  }
}

// One person's place in one collection, as its id and then theirs.
pub type Seat = (Text, Text)

// `favorite` is a gift's id, and counts for nothing once that gift is removed.
// `last_decision` is an id that decisions.stet replaces whenever they decide something about money.
// revisions.stet explains `message_revision`.
pub data Contributor {
  joined: Moment,
  favorite: Text? = none,
  message: Note = "",
  last_decision: Text = "",
  message_revision: Text = "",
}

pub data ContributorIndexes { user: store.Index<Text> }

pub ContributorIndexes is store.Indexes<Seat, Contributor> {
  fn add_keys(edit self, seat: Seat, _contributor: Contributor) { @user.add(seat.1) }
}

// Any code can tell that someone has a limit, but only ledger.stet can tell what it is.
pub type Limits = store.Table<Seat, Private<Limit>>

pub type Marks = store.Table<Seat, Moment>
pub type Records = store.Table<Seat, Private<Money>>

pub type State {
  // By user id. Show these to others, and not email addresses.
  pub names: store.Table<Text, UserName> = store.Table(),
  pub collections: store.Table<Text, Collection, store.InMemory, CollectionIndexes> = store.Table(),
  pub contributors: store.Table<Seat, Contributor, store.InMemory, ContributorIndexes> =
    store.Table(),
  pub limits: Limits = store.Table(),

  // The marks, with when each was made. Despite its name, this has no amounts.
  pub payments: Marks = store.Table(),

  // The saved records. One comes from clearing a mark or, despite this name, from a correction at
  // any time. Marking and unmarking leave it alone, so someone can have both.
  pub paid_earlier: Records = store.Table(),

  // By collection and gift. revisions.stet says why these have a table.
  pub gift_revisions: store.Table<(Text, Text), Text> = store.Table(),
}

pub fn State.gift_revision(self, id: Str, gift_id: Str) -> Text {
  @gift_revisions.get((id, gift_id)) else ""
}

pub State is store.Tables

pub const database = saved_state.Database<State>.new()

// Users sign in with an email address that they've shown is theirs. Their session is in a cookie.
pub const store_options: saved_state.Options = saved_state.Options {
  members: members.Options {
    token_transport: :cookie,
    names: :confirmed_emails,
    // So that an admin who leaves can be removed by another. Any admin can then demote or disable
    // the rest, so say that in your README.
    top_role: Role.admin.rank(),
  },
}

pub State is saved_state.Stored {
  keeps_members = true
  keeps_jobs = true
  staff_role = Role.staff.rank()  // The lowest rank for an export that takes `Staff`.

  // This runs after every change, and nothing is saved if a rule is broken. Each `proved require`
  // also has `stet prove` show that no mutation can break that rule.
  fn rules(before: State, after: State, edit tx: saved_state.Tx) {
    // A new table won't compile until it's listed here, as a reminder to give it rules.
    State {
      names,
      collections: _,
      contributors: _,
      limits: _,
      payments: _,
      paid_earlier: _,
      gift_revisions: _,
    } = after

    actor = tx.user_id

    own_name = names.all_changes(before.names, (user_id, _, _) => user_id == actor)
    tx.guard_rule(
      "only staff can set someone else's name",
      own_name or tx.role >= Role.staff.rank(),
    )

    organizer_edits = tx.keeps_rule(
      "only its organizer changes a collection",
      rules.only_organizer_edits(before, after, actor),
    )
    proved require organizer_edits

    same_currency =
      tx.keeps_rule("a collection's currency never changes", rules.currency_is_fixed(before, after))
    proved require same_currency

    within_quota = tx.keeps_rule(
      "nobody starts a collection beyond their 50th",
      rules.new_collections_are_within_quota(before, after),
    )
    proved require within_quota

    own_seat = tx.keeps_rule(
      "people speak for themselves, though the organizer may remove them",
      rules.contributors_are_own(before, after, actor),
    )
    proved require own_seat

    own_limit =
      tx.keeps_rule("only you can set your limit", rules.limits_are_own(before, after, actor))
    proved require own_limit

    affordable = tx.keeps_rule(
      "a gift is chosen only if the limits cover it",
      rules.choices_are_affordable(before, after),
    )
    proved require affordable

    payable = tx.keeps_rule(
      "a choice gives no share to a disabled account",
      rules.choices_have_payers(before, after, tx.members),
    )
    proved require payable

    same_shares = tx.keeps_rule(
      "a chosen gift and its limits stay as they were, apart from its price",
      rules.shares_are_fixed(before, after),
    )
    proved require same_shares

    remembers_changes = tx.keeps_rule(
      "a collection remembers that its price or its choice has changed",
      rules.changes_are_remembered(before, after),
    )
    proved require remembers_changes

    own_mark = tx.keeps_rule(
      "only you can mark or unmark your share as paid",
      rules.marks_are_own(before, after, actor),
    )
    proved require own_mark

    own_record = tx.keeps_rule(
      "only you change what you've paid so far",
      rules.records_are_own(before, after, actor, tx.members),
    )
    proved require own_record

    marked_for_choice = tx.keeps_rule(
      "a payment is for a share of a gift that's still chosen",
      rules.marks_have_shares(before, after),
    )
    proved require marked_for_choice

    paid_up = tx.keeps_rule(
      "a collection isn't deleted while a share is unmarked",
      rules.deletions_are_paid_up(before, after),
    )
    proved require paid_up

    a_day_apart = tx.keeps_rule(
      "a collection's reminders are at least 24 hours apart",
      rules.reminders_are_a_day_apart(before, after, tx.now),
    )
    proved require a_day_apart

    // This isn't proved, since the prover doesn't know that a new id differs from the last.
    tx.guard_rule("whatever is edited gets a new revision", rules.edits_are_revised(before, after))
  }

  // No row outlives the one that it belongs to.
  fn invariants(before: State, after: State, edit checks: saved_state.Checks) {
    has_collection = checks.keeps_rule(
      "a contributor's collection exists",
      rules.contributors_have_collections(before, after),
    )
    proved require has_collection

    has_contributor = checks.keeps_rule(
      "only contributors have limits",
      rules.limits_have_contributors(before, after),
    )
    proved require has_contributor

    has_limit = checks.keeps_rule(
      "only people with limits have records",
      rules.records_have_limits(before, after),
    )
    proved require has_limit
  }
}
