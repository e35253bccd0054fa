// Signing in, which loads the page afresh, at the same address.
import icons { Icon }
import ../../share/material { Stock }
import ../../src/account
import ./gauge { Gauge }
import ./layout { Field }

pub view Welcome() {
  <div class="welcome">
    <div class="stack">
      <Icon name={icons.shell} class="emblem"/>
      <h1>"The Last of the Specimen"</h1>
      <p class="muted">
        "A sample that's cut is gone for good. A majority of the curators can give up to half of a specimen. Past that, all of them have to agree."
      </p>
      <div aria-hidden="true">
        <Gauge stock={Stock { original: 100, remaining: 78 }} asked={18}/>
      </div>
    </div>
    <SignInForm/>
  </div>
}

view SignInForm() {
  <div class="card stack sign-in">
    <h2>"Welcome"</h2>
    <form on.submit={await Server.account.sign_in(form)}>
      <Field label="Email" name="email" type="email" required autocomplete="username"/>
      <Field
        label="Password"
        name="password"
        type="password"
        required
        autocomplete="current-password"
      />
      <button class="primary">"Sign in"</button>
      // This loads a new page, so that SignInAgain doesn't stay over it.
      <a href="/forgot-password" rel="external">"Forgot your password?"</a>
    </form>
    <small class="muted">"No account? Ask your collections manager."</small>
  </div>
}

// For a session that ends while a screen is open. The same member signs in with no reload.
pub view SignInAgain() {
  // Escape does nothing, since there's no screen to go back to.
  <dialog aria-label="Sign in again" class="sign-in-again" on.cancel={}>
    <SignInForm/>

    // This follows the form so that it doesn't get the focus, where a typed space would press it.
    <div class="row">
      <p>"Your session has ended."</p>
      <button class="end" on.click={Nav.reload()}>"Start over"</button>
    </div>
  </dialog>
}
