// Where someone names the most that they'd like to pay.
import editing { Draft }
import icons { Icon }
import widgets/dialog
import ../../share/money { Limit }
import ../../src/collections { Overview }
import ../../src/limits
import ./split_demo { SplitDemo }
import ./wording

pub view LimitPanel(overview: Overview, limit: Limit?) {
  var draft = Draft.of(limit)

  <section class="card stack private">
    <div class="row">
      <p class="eyebrow"><Icon name={icons.lock}/>"Shown only to you"</p>
      <SplitHelp/>
    </div>
    <h2>"What's the most you'd like to pay?"</h2>
    <form
      edits={edit @draft}
      key={overview.id}
      data-never-store=""
      on.submit={await Server.limits.set(overview.id, form, follows: overview.last_decision)}
    >
      <div class="limit-row">
        <div>
          <label class="input">
            <span aria-hidden="true">{overview.currency.symbol}</span>
            <input
              aria-label="Your limit"
              inputmode="decimal"
              autocomplete="off"
              value={edit @draft}
            />
          </label>
        </div>
        <button class.primary={limit is none or @draft.value() != limit}>"Save limit"</button>
      </div>
    </form>
    <p role="status">
      if limit is some(saved) {
        "You won't be asked for more than "
        <strong>{wording.amount(saved, overview.currency)}</strong>
        ". You can change that until a gift is chosen."
      } else {
        "You may be asked for less, but never for more. Zero is a fine answer."
      }
    </p>
    <small class="muted">
      "Nobody is shown your limit, but someone in the group could work it out by trying many limits or prices to see what's affordable, or from their share of a chosen gift."
    </small>
  </section>
}

view SplitHelp() {
  var is_open = false

  <button class="link small end" on.click={@is_open = true}>"How is it split?"</button>
  if @is_open {
    <dialog.Dialog aria-label="How a price is split" on.close={@is_open = false}>
      <div class="stack">
        <h2>"Evenly, up to each limit"</h2>
        <p>
          "Everyone pays the same, to within a cent, except that people with lower limits stop at theirs."
        </p>
        <SplitDemo/>
        <small class="muted">
          "No screen lists your limit. It does affect what's affordable and what others pay, so someone could work it out by trying many limits or prices, or from their share of a chosen gift."
        </small>
        <button on.click={@is_open = false}>"Got it"</button>
      </div>
    </dialog.Dialog>
  }
}
