// What an invitation link opens.
import router
import ../../src/group
import ./layout { Shell }

view JoinScreen(code: Text) at "/join/{code}" in Shell {
  live invitation = await Server.group.invitation(code)

  <title>"You're invited · Chip In"</title>
  <div class="sheet card stack centered">
    <span class="emblem large" aria-hidden="true">{@invitation.occasion.emoji}</span>
    <h1>"{@invitation.organizer} is collecting for {@invitation.recipient}"</h1>
    <p class="muted">
      "Joining commits you to nothing. You'll privately name the most you'd like to pay, and zero is a fine answer."
    </p>
    if @invitation.joined_id is some(id) {
      <a class="button primary" href="/collections/{id}">"Open the collection"</a>
    } else {
      <button
        class="primary"
        on.click={
          id = await Server.group.join(code)
          router.replace("/collections/{id}")
        }
      >
        "Count me in"
      </button>
    }
  </div>
}
