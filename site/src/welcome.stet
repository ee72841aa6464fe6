// What a visitor sees.
import icons { Icon }
import ./sign_in { SignInForm }

pub view Welcome() {
  <main class="welcome">
    <div class="stack">
      <Icon name={icons.zap} class="welcome-mark"/>
      <h1>"Who Ran the Generator"</h1>
      <p class="lead">
        "The light goes, the work goes on. Log your machines, and the fuel divides itself."
      </p>
      <ul class="welcome-rules">
        <li>
          <span class="swatch idling"></span>"Idling is shared by whoever was working each minute."
        </li>
        <li>
          <span class="swatch load"></span>"The rest goes by the energy that your machines used."
        </li>
        <li>
          <span class="swatch unclaimed"></span>
          "The makerspace pays for minutes that nobody claims."
        </li>
      </ul>
    </div>
    <SignInForm/>
  </main>
}
