// Signing in, which loads the page afresh at the same address.
import ../../src/account
import ./layout { EmailField, Field }

pub view Welcome() {
  <main class="welcome">
    <div class="stack">
      <p class="eyebrow">"Employee share plan"</p>
      <h1>"If You Don't Reply"</h1>
      <p>
        "See exactly what happens to your contribution if you do nothing. We only chase you when it would drop or stop."
      </p>
    </div>
    <SignInForm/>
  </main>
}

view SignInForm() {
  <form class="card sign-in" on.submit={await Server.account.sign_in(form)}>
    <h2>"Your account"</h2>
    <EmailField label="Email" name="email" autocomplete="username"/>
    <Field
      label="Password"
      name="password"
      type="password"
      required
      autocomplete="current-password"
    />
    <button class="primary">"Sign in"</button>
    // This loads a new page, so that SignInAgain doesn't stay over it.
    <a href="/forgot-password" rel="external">"Forgot your password?"</a>
    <small class="muted">"New here? Your plan administrator can invite you."</small>
  </form>
}

// For a session that ends while a screen is open. The same member signs in with no reload.
pub view SignInAgain() {
  // Escape does nothing, since there's no screen to go back to.
  <dialog aria-label="Sign in again" class="sign-in-again" on.cancel={}>
    <SignInForm/>

    // This follows the form so that it doesn't get the focus, where a typed space would press it.
    <div class="row">
      <p>"Your session has ended."</p>
      <button class="end" on.click={Nav.reload()}>"Start over"</button>
    </div>
  </dialog>
}
