// What a visitor sees: the idea, and the form to sign in.
import icons { Icon }
import ./sign_in { SignInForm }

pub view Welcome() {
  <main class="welcome">
    <div class="stack">
      <Icon name={icons.ear} class="mark"/>
      <h1>"When rival ears agree, the tab is probably right."</h1>
      <ol>
        <li><b>"Propose"</b> " a correction to a passage that you hear differently."</li>
        <li><b>"Vote"</b> " on other people's. Over time, your rivals will show themselves."</li>
        <li>
          <b>"Win over both sides."</b>
          " A correction needs a majority, and two supporters who usually disagree."
        </li>
      </ol>
    </div>
    <SignInForm/>
  </main>
}
