// What a visitor sees: what the portal is for, beside the form to sign in.
import ./sign_in { SignInForm }

pub view Welcome() {
  <div class="welcome">
    <div class="pitch">
      <h1>"When the wadis ran, how long did you have no road out?"</h1>
      <p>
        "The flood unit records when each crossing closed and reopened. Get a statement of the hours that your farm or work site was cut off, to explain missed deliveries or lost work."
      </p>
      <Steps/>
    </div>
    <SignInForm/>
  </div>
}

pub view Steps() {
  <ol class="steps">
    <li>
      <strong>"List your routes."</strong>
      " Name each way to the main road, and the crossings on it."
    </li>
    <li>
      <strong>"An officer approves them."</strong>
      " You then see every period when all of them were blocked."
    </li>
    <li>
      <strong>"Request a statement."</strong>
      " An officer issues it, and you can print it or save it."
    </li>
  </ol>
}
