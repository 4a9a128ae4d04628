// The organizer's forms for adding a gift idea and editing one.
import editing { Draft }
import icons { Icon }
import widgets/dialog
import ../../share/money { Currency }
import ../../src/collections { Overview }
import ../../src/gifts { Gift, Idea }
import ../../src/revisions { Revised }
import ./layout { Field }

pub view NewGiftForm(overview: Overview) {
  var draft = Draft<Idea>.blank()

  <form
    class="new-gift"
    edits={edit @draft}
    key={overview.id}
    on.submit={
      _ = await Server.gifts.add(overview.id, form)
      form.reset()
    }
  >
    <IdeaFields idea={edit @draft} currency={overview.currency}/>
    <button><Icon name={icons.plus}/>"Add idea"</button>
  </form>
}

pub view GiftEditor(overview: Overview, gift: Gift, revision: Text, on.close) {
  var draft = Draft.of(Revised { value: gift.idea, revision })

  <dialog.Dialog aria-label="Edit this idea" on.close={on.close()}>
    <form
      edits={edit @draft}
      key={gift.id}
      on.submit={
        await Server.gifts.update(overview.id, gift.id, form)
        on.close()
      }
    >
      <h2>"Edit this idea"</h2>
      <IdeaFields idea={edit @draft.value} currency={overview.currency}/>
      <footer>
        <button type="button" on.click={on.close()}>"Cancel"</button>
        <button class="primary">"Save"</button>
      </footer>
    </form>
  </dialog.Dialog>
}

view IdeaFields(edit idea: Draft<Idea>, currency: Currency) {
  <Field label="Gift" value={edit @idea.name} required autocomplete="off"/>
  <Field
    label="Price ({currency.symbol})"
    value={edit @idea.price}
    inputmode="decimal"
    required
    autocomplete="off"
  />
  <Field
    label="Link (optional)"
    value={edit @idea.link}
    inputmode="url"
    placeholder="https://"
    autocomplete="off"
  />
}
