// What a visitor sees: what the app is for, and the form to sign in.
import ./scene { Scene }
import ./sign_in { SignInForm }

pub view Welcome() {
  <Scene subject={:plains_game} class="banner"/>
  <main class="welcome">
    <div class="pitch">
      <h1>"If Enough of Us Go"</h1>
      <p class="lead">"Share a safari vehicle, and never pay more than you said you would."</p>
      <ol>
        <li><strong>"A guide posts an outing,"</strong> " with its cost and its window places."</li>
        <li><strong>"You enter the most that you'd pay."</strong> " Nobody else is shown it."</li>
        <li>
          <strong>"The largest group that can split the cost goes."</strong>
          " Everyone pays the same, and earlier offers come first."
        </li>
      </ol>
    </div>
    <SignInForm/>
  </main>
}
