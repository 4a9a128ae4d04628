// What the server saves. rules.stet says how it may change, and access.stet says who may see it.
import time
import server/members
import server/saved_state
import server/store
import ../share/money { Currency }
import ../share/occasions { Occasion }
import ./roles { Role }
import ./rules

// A form shows the message that follows each `where`.
pub type UserName = Text
  where not it.is_blank() and it.char_count() <= 100, "Enter a name of up to 100 characters."

pub type Recipient = Text
  where not it.is_blank() and it.char_count() <= 60, "Say who it's for, in up to 60 characters."

pub type Note = Text where it.char_count() <= 500, "Keep this to 500 characters."

// What the organizer says about a collection. `day` is when the gift is to be given.
pub data Details {
  recipient: Recipient,
  occasion: Occasion = :birthday,
  day: time.Date? = none,
  note: Note = "",
  how_to_pay: Note = "",
}

pub data Collection { organizer_id: Text, currency: Currency, details: Details }

pub type State {
  // By user id. Show these to others, and not email addresses.
  pub names: store.Table<Text, UserName> = store.Table(),
  pub collections: store.Table<Text, Collection> = store.Table(),
}

pub State is store.Tables

pub const database = saved_state.Database<State>.new()

// Users sign in with an email address that they've shown is theirs. Their session is in a cookie.
pub const store_options: saved_state.Options = saved_state.Options {
  members: members.Options {
    token_transport: :cookie,
    names: :confirmed_emails,
    // So that an admin who leaves can be removed by another. Any admin can then demote or disable
    // the rest, so say that in your README.
    top_role: Role.admin.rank(),
  },
}

pub State is saved_state.Stored {
  keeps_members = true
  keeps_jobs = true
  staff_role = Role.staff.rank()  // The lowest rank for an export that takes `Staff`.

  // This runs after every change, whichever mutation, job or sign-up made it. If a rule is broken,
  // nothing is saved.
  fn rules(before: State, after: State, edit tx: saved_state.Tx) {
    // A new table won't compile until it's listed here, as a reminder to give it rules.
    State { names: _, collections: _ } = after

    rules.for_names(before, after, edit tx)
    rules.for_collections(before, after, edit tx)
  }
}
