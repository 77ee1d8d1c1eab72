// What a visitor sees: what the app is for, and the form to sign in.
import icons { Icon }
import ../../src/account
import ./sign_in { SignInForm }

pub view Welcome() {
  live is_set_up = Server.account.is_set_up()

  <div class="welcome">
    <Icon name={icons.signature}/>
    <h1>"Vouched for, without gaps"</h1>
    <p class="muted">
      "Confirm the days that you can personally answer for, and see the ones that fell between two owners."
    </p>
    <div class="motif" aria-hidden="true">
      <span class="kind-kept"></span>
      <span class="kind-unowned"></span>
      <span class="kind-unanswered"></span>
      <span class="kind-kept"></span>
    </div>
  </div>
  if @is_set_up == false {
    <p class="alert warning">
      "There's no administrator yet. To add one, start the server with ADMIN_EMAIL and ADMIN_PASSWORD set."
    </p>
  }
  <SignInForm/>
}
