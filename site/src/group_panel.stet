// The people in a collection, and the link that brings in more.
import avatar { Avatar }
import browser
import icons { Icon }
import router
import widgets/dialog
import widgets/toasts
import ../../src/collections { Overview }
import ../../src/group { Person }
import ../../src/reminders
import ./wording

pub view GroupPanel(overview: Overview, people: List<Person>) {
  action leave() {
    skip if running

    detail = "Your limit and your message will be erased. You'll need the link to come back."
    if await dialog.confirm(
      "Leave this collection?",
      detail: detail,
      accept: "Leave",
      is_destructive: true,
    ) {
      await Server.group.leave(overview.id, follows: overview.last_decision)
      router.push("/")
    }
  }

  action remind() {
    skip if running

    names = await Server.reminders.send(overview.id) catch e {
      if e.kind is not :invalid { fail e }

      // This says how long is left, so it mustn't stay on the screen as other refusals do.
      toasts.show(e.message, kind: :warning, duration: 10s)
      return
    }

    kind: toasts.Kind = if names.is_empty() { :info } else { :success }
    toasts.show(wording.reminded(names), kind: kind, duration: 10s)
  }

  <section class="card stack group">
    <hgroup>
      <h2>"Who's in"</h2>
      if overview.choice is none {
        <p>"{people.count(person => person.has_limit)} of {people.size} answered"</p>
      }
    </hgroup>
    if overview.allowed.has(:remind) {
      <div class="row">
        <button on.click={remind()}><Icon name={icons.bell}/>"Send a reminder"</button>
      </div>
    }
    <ul class="people">
      for person in people { <PersonRow overview={overview} person={person}/> }
    </ul>
    if overview.allowed.has(:leave)
        and not people.any(person => person.is_you and has_share(overview, person)) {
      <p><button class="link small" on.click={leave()}>"Leave this collection"</button></p>
    }
  </section>
}

view PersonRow(overview: Overview, person: Person) {
  action remove() {
    skip if running

    will_refund = person.paid_earlier == true and person.is_disabled == true
    detail = if will_refund {
      "They paid earlier, so return their money by hand. The record of it will be erased, with their limit and their message, and the invitation link will change."
    } else {
      "Their limit and their message will be erased, and the invitation link will change."
    }

    if await dialog.confirm(
      "Remove {person.name}?",
      detail: detail,
      accept: "Remove",
      is_destructive: true,
    ) {
      await Server.group.remove(
        overview.id,
        person.id,
        follows: overview.last_decision,
        will_refund: will_refund,
      )
    }
  }

  <li>
    <Avatar name={person.name}/>
    <div>
      <span class="name">
        {person.name} if person.is_you { " (you)" }
      </span>
      if person.is_organizer { <small class="muted">"Organizer"</small> }
      if person.paid_earlier == true { <small class="muted">"Paid earlier"</small> }
      if person.is_disabled == true { <small class="danger">"Account disabled"</small> }
    </div>
    <StandingBadge person={person} is_chosen={overview.choice is not none}/>
    if overview.allowed.has(:remove_people) {
      // This keeps the badges in line, even in a row that has no button.
      <span class="remove">
        if not person.is_you and not has_share(overview, person) {
          <button class="ghost icon small" aria-label="Remove {person.name}" on.click={remove()}>
            <Icon name={icons.x}/>
          </button>
        }
      </span>
    }
  </li>
}

fn has_share(overview: Overview, person: Person) -> Bool {
  overview.choice is not none and person.has_limit
}

view StandingBadge(person: Person, is_chosen: Bool) {
  match (is_chosen, person.has_limit, person.has_paid) {
    (false, false, _) => <span class="badge">"Thinking"</span>
    (false, true, _) => <span class="badge success">"Answered"</span>
    (true, true, some(true)) => <span class="badge success">"Paid"</span>
    (true, true, some(false)) => <span class="badge warning">"Not yet"</span>
    (true, false, some(_)) => <span class="badge">"No share"</span>
    (true, _, none) => {}
  }
}

pub view InvitePanel(overview: Overview, code: Text) {
  var origin = ""
  live link = "{@origin}/join/{code}"

  // The server draws this screen first, and only the browser knows the site's address.
  task find_origin { @origin = window.location.origin }

  action copy_link() {
    skip if running

    if await Clipboard.write(@link) {
      toasts.show("The link has been copied.", kind: :success)
    } else {
      toasts.show(
        "Your browser wouldn't copy it. Select the link and copy it yourself.",
        kind: :warning,
      )
    }
  }

  action reset_link() {
    skip if running

    detail = "The old link will stop working. Everyone who has joined stays."
    if await dialog.confirm("Make a new link?", detail: detail, accept: "Replace it") {
      await Server.group.reset_link(overview.id)
    }
  }

  <section class="card stack">
    <hgroup>
      <h2>"Invite colleagues"</h2>
      <p>"Anyone with this link can join, so keep it from {overview.details.recipient}."</p>
    </hgroup>
    <input class="invite-link" aria-label="Invitation link" readonly value={@link}/>
    <div class="row">
      <button on.click={copy_link()}><Icon name={icons.link}/>"Copy link"</button>
      <button class="ghost" on.click={reset_link()}>"New link"</button>
    </div>
  </section>
}
