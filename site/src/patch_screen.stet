// A grower's own pumpkins.
import ../../src/pumpkins
import ./layout { Layout }

view PatchScreen() at "/" in Layout {
  live mine = await Server.pumpkins.mine()

  <header>
    <h1>"My patch"</h1>
    <button on.click={Server.sign_out("/")}>"Sign out"</button>
  </header>
  <ul class="list">
    for name in @mine { <li>{name}</li> }
  </ul>
}
