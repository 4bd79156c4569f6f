// What a visitor sees, whichever address they came to.
import ./sign_in { SignInForm }
import ./sky { Sky }

pub view Welcome() {
  <main class="welcome">
    <Sky class="pitch">
      <p class="eyebrow">"A forum for meteor witnesses"</p>
      <h1>"Tell us before you read"</h1>
      <p class="lead">
        "Memory is catching. Once you've read someone else's account of a meteor, it's hard to tell their details from your own. So here, you go first."
      </p>
      <ol>
        <li><b>"Tell"</b>"Write what you saw, before you can see anyone else's account."</li>
        <li>
          <b>"Read"</b>"Then the thread opens. Compare notes, and add what comes back to you."
        </li>
        <li>
          <b>"Compare"</b>"See which details were independent, and which spread with the talk."
        </li>
      </ol>
    </Sky>
    <SignInForm/>
  </main>
}
