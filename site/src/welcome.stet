// What a visitor sees: what the portal is for, beside the form to sign in.
import ./sign_in { SignInForm }
import ./steps { Steps }

pub view Welcome() {
  <div class="welcome">
    <div class="pitch">
      <h1>"When the wadis ran, how long did you have no road out?"</h1>
      <p>
        "The flood unit records when each crossing closed and reopened. Get a statement of the hours that your farm or work site was cut off, to explain missed deliveries or lost work."
      </p>
      <Steps/>
    </div>
    <SignInForm/>
  </div>
}
