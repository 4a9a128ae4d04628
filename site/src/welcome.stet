// What a visitor sees in place of any screen that needs an account.
import router
import ./layout { Brand }
import ./sign_in { SignInForm }
import ./split_demo { SplitDemo }

pub view Welcome() {
  <main class="flow">
    <Brand/>
    <div class="welcome">
      <hgroup>
        <h1>"Chip in what you can."</h1>
        <p>
          "A group gift without the awkward part. Everyone names a private limit, and the price is split as evenly as those limits allow."
        </p>
      </hgroup>
      <div class="stack entrance">
        if router.segments().first() == "join" {
          <p class="alert primary">
            "You've been invited to a collection. Sign in or create an account to see it."
          </p>
        }
        <SignInForm/>
      </div>
      <SplitDemo/>
    </div>
  </main>
}
