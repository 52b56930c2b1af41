// What a visitor sees: what the app is for, beside the form to sign in.
import icons { Icon }
import ./sign_in { SignInForm }

pub view Welcome() {
  <main class="welcome">
    <div class="stack">
      <p class="eyebrow"><Icon name={icons.book_open_text}/>"A fiction editor's calendar"</p>
      <h1>"Two Passes and a Rewrite"</h1>
      <p class="lead">
        "Book both readings of your novel at once, with your time to rewrite kept safe between them."
      </p>
      <ol>
        <li class="first">
          <strong>"First reading"</strong>"Spread over the editor's spare weeks."
        </li>
        <li class="rewrite">
          <strong>"Your rewrite"</strong>"The weeks that you ask for, never cut short."
        </li>
        <li class="second"><strong>"Second reading"</strong>"Shorter, and already reserved."</li>
      </ol>
      <p class="muted">
        "Running late? Preview new dates before you give up the old ones. No other author's delay can move yours, and other authors never see your name or title."
      </p>
    </div>
    <SignInForm/>
  </main>
}
