// One collection, as one of its contributors sees it.
import calls
import icons { Icon }
import ../../src/collections { Overview }
import ../../src/gifts
import ../../src/group
import ../../src/limits
import ../../src/payments
import ./chosen_gift { ChosenGift }
import ./gift_list { GiftList }
import ./group_panel { GroupPanel, InvitePanel }
import ./layout { Shell }
import ./limit_panel { LimitPanel }
import ./paid_so_far { CorrectionDialog, RecordPanel }
import ./payee { Payee }
import ./share_panel { SharePanel }
import ./wording

view CollectionScreen(id: Text) at "/collections/{id}" in Shell {
  live overview = await Server.collections.overview(id)
  live roster = await Server.group.roster(id)
  live limit = await Server.limits.mine(id)
  live listed_gifts = await Server.gifts.list(id)
  live progress = await Server.payments.progress(id)
  live answer_count = @roster.people.count(person => person.has_limit)
  live payee = Payee {
    name: @overview.organizer,
    is_you: @roster.people.any(person => person.is_you and person.is_organizer),
    is_on_hold: @roster.is_on_hold,
  }

  // Someone may go off to pay, and come back to another choice. This is here, and not in the panel,
  // so that it outlasts the time when nothing is chosen.
  live paying = calls.deciding_on(Text(@progress.own_share?.choice_id else ""))

  // This is here too, so that an undo or a choice doesn't close it.
  var is_correcting = false

  <title>"A gift for {@overview.details.recipient} · Chip In"</title>
  <Heading overview={@overview}/>
  <div class="collection">
    <div class="stack">
      if @roster.is_on_hold {
        <p class="alert warning">{wording.hold_off(@overview.organizer)}</p>
      }
      if not @overview.details.note.is_blank() { <p class="note">{@overview.details.note}</p> }
      if @overview.choice is some(choice) {
        <ChosenGift overview={@overview} choice={choice} progress={@progress}/>
        if @progress.own_share is not none and @limit is some(limit) {
          <SharePanel
            overview={@overview}
            progress={@progress}
            limit={limit}
            payee={@payee}
            choice_id={@paying.seen}
            on.correct={@is_correcting = true}
          />
        } else {
          <p class="card private">
            "The gift was chosen before you named a limit, so you have nothing to pay."
          </p>
        }
      } else {
        if @progress.paid_so_far is not none or @progress.may_correct {
          <RecordPanel
            overview={@overview}
            paid_so_far={@progress.paid_so_far}
            payee={@payee}
            on.correct={@is_correcting = true}
          />
        }
        <LimitPanel overview={@overview} limit={@limit}/>
        <GiftList
          overview={@overview}
          listed_gifts={@listed_gifts}
          waiting_for={@roster.people.size - @answer_count}
        />
      }
    </div>
    <aside class="stack">
      if @roster.invite_code is some(code) { <InvitePanel overview={@overview} code={code}/> }
      <GroupPanel overview={@overview} people={@roster.people}/>
      <a class="card tile" href="/collections/{id}/card" aria-label="Open the card">
        <span class="emblem" aria-hidden="true">"💌"</span>
        <div>
          <b>"Open the card"</b>
          <small class="muted">"Everyone can sign, whatever they chip in."</small>
        </div>
      </a>
    </aside>
  </div>
  if @is_correcting {
    <CorrectionDialog overview={@overview} on.close={@is_correcting = false}/>
  }
}

view Heading(overview: Overview) {
  <div class="heading">
    <span class="emblem large" aria-hidden="true">{overview.details.occasion.emoji}</span>
    <hgroup>
      <h1>"A gift for {overview.details.recipient}"</h1>
      <p>"{wording.occasion(overview.details)} · Organized by {overview.organizer}"</p>
    </hgroup>
    if overview.allowed.has(:edit_details) {
      <a class="button ghost" href="/collections/{overview.id}/edit" aria-label="Edit details">
        <Icon name={icons.pencil}/><span class="wide-only">"Edit details"</span>
      </a>
    }
  </div>
}
