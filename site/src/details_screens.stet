// Starting a collection, and editing or deleting it.
import editing { Draft }
import router
import widgets/dialog
import ../../share/money { Currency }
import ../../share/occasions { Occasion }
import ../../src/collections { Details }
import ../../src/group
import ../../src/payments
import ../../src/revisions { Revised }
import ./layout { Field, Shell }

view StartScreen() at "/new" in Shell {
  var draft = Draft<Details>.blank()

  <title>"Start a collection · Chip In"</title>
  <div class="sheet stack">
    <hgroup>
      <h1>"Start a collection"</h1>
      <p>"Next you'll add a few gift ideas, and get a link to send around."</p>
    </hgroup>
    <form
      class="card"
      edits={edit @draft}
      key={1}
      on.submit={
        id = await Server.collections.start(form)
        form.reset()
        router.push("/collections/{id}")
      }
    >
      <DetailFields details={edit @draft}/>
      <label>
        "Currency"
        <select name="currency" value="usd">
          for currency in Currency.all { <option value={currency.name}>{currency.label}</option> }
        </select>
      </label>
      <footer>
        <button type="button" on.click={router.push("/")}>"Cancel"</button>
        <button class="primary">"Start collecting"</button>
      </footer>
    </form>
  </div>
}

view EditScreen(id: Text) at "/collections/{id}/edit" in Shell {
  live overview = await Server.collections.overview(id)
  live progress = await Server.payments.progress(id)
  live roster = await Server.group.roster(id)
  live may_delete = @overview.allowed.has(:delete)
    and not @roster.people.any(person => person.paid_earlier == true)
    and (@overview.choice is none or @progress.paid_count == @progress.share_count)
  var draft = Draft.of(Revised { value: @overview.details, revision: @overview.details_revision })

  action delete() {
    skip if running

    detail = "Its card goes too, with its gift ideas, everyone's limits and any record of who has paid. They'll be gone for good."
    if await dialog.confirm(
      "Delete this collection?",
      detail: detail,
      accept: "Delete it",
      is_destructive: true,
    ) {
      await Server.collections.delete(id, follows: @overview.last_decision)
      router.push("/")
    }
  }

  <title>"Edit the details · Chip In"</title>
  if not @overview.allowed.has(:edit_details) {
    <p class="empty">"Only the organizer can edit the details."</p>
    return
  }
  <div class="sheet stack">
    <h1>"Edit the details"</h1>
    <form
      class="card"
      edits={edit @draft}
      key={id}
      on.submit={
        await Server.collections.update(id, form)
        router.push("/collections/{id}")
      }
    >
      <DetailFields details={edit @draft.value}/>
      <footer>
        <button type="button" on.click={router.push("/collections/{id}")}>"Cancel"</button>
        <button class="primary">"Save"</button>
      </footer>
    </form>
    // The button stays if a share is unmarked meanwhile, so that its question gets a refusal.
    <p class="row">
      <button class="link danger" disabled={not @may_delete} on.click={delete()}>
        "Delete this collection"
      </button>
      if not @may_delete and @overview.choice is none {
        <small class="muted">
          "You can once everyone who paid earlier has their money, and has said “I have it all back”. Remove any whose account is disabled."
        </small>
      } else if not @may_delete {
        <small class="muted">"You can once every share is marked as paid."</small>
      }
    </p>
  </div>
}

view DetailFields(edit details: Draft<Details>) {
  <Field label="Who is it for?" value={edit @details.recipient} required autocomplete="off"/>
  <div class="pair">
    <div>
      <label>
        "Occasion"
        <select value={edit @details.occasion}>
          for occasion in Occasion.all {
            <option value={occasion.name}>"{occasion.emoji} {occasion.label}"</option>
          }
        </select>
      </label>
    </div>
    <Field label="The big day (optional)" type="date" value={edit @details.day}/>
  </div>
  <div>
    <label>"A note to the group (optional)" <textarea value={edit @details.note}></textarea></label>
  </div>
  <div>
    <label>
      "How to pay you (optional)" <textarea value={edit @details.how_to_pay}></textarea>
    </label>
    <small class="muted">
      "A transfer shows you what each person paid. An envelope or a box keeps that private."
    </small>
  </div>
}
