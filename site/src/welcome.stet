// What a visitor sees.
import icons { Icon }
import ./sign_in { SignInForm }

pub view Welcome() {
  <main>
    <div class="pitch">
      <Icon name={icons.umbrella} class="logo"/>
      <h1>"Cover While I'm Away"</h1>
      <p>"Write to anyone on the support team, even when they're on leave."</p>
      <ul>
        <li><Icon name={icons.briefcase}/>"Work goes to whoever is standing in today."</li>
        <li><Icon name={icons.lock}/>"Anything personal waits, and no stand-in sees it."</li>
        <li><Icon name={icons.sunrise}/>"They come back to an account of what happened."</li>
      </ul>
    </div>
    <SignInForm/>
  </main>
}
