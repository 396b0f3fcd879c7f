// What a visitor sees: what the exchange is for, beside the form to sign in or join.
import icons { Icon }
import ./pumpkin_views { PumpkinArt }
import ./sign_in { SignInForm }

pub view Welcome() {
  <div class="welcome">
    <div class="stack pitch">
      <div class="harvest">
        <div><PumpkinArt color={:cream}/></div>
        <div class="giant"><PumpkinArt color={:orange}/></div>
        <div><PumpkinArt color={:green}/></div>
      </div>
      <h1>"Giant Pumpkin Seed Exchange"</h1>
      <p class="muted motto">"Know the family before you make the cross."</p>
      <ul>
        <li><Icon name={icons.weight}/>"Record your pumpkins, with their weights and parents."</li>
        <li>
          <Icon name={icons.git_merge}/>"See how each offered seed is related to what you'll grow."
        </li>
        <li><Icon name={icons.mail}/>"Ask other growers for seeds, and share your spares."</li>
      </ul>
    </div>
    <SignInForm/>
  </div>
}
