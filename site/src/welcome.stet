// What a visitor sees, at any address.
import icons { Icon }
import ./sign_in { SignInForm }

pub view Welcome() {
  <main class="welcome">
    <div class="pitch">
      <p class="wordmark"><Icon name={icons.bean}/>"Cocoa Origin Views"</p>
      <p class="slogan">"Every gram traced. Every name by consent."</p>
      <p>
        "Buyers see the blends and farms behind each batch. Farmers decide who sees their name."
      </p>
    </div>
    <SignInForm/>
  </main>
}
