// A grower's own pumpkins.
import icons { Icon }
import locale
import ../../src/pumpkins
import ./pumpkin_views { PumpkinArt, PumpkinTitle }
import ./seed_packet { SeedsLeft }
import ./shell { Shell }

view PatchScreen() at "/patch" in Shell {
  live mine = await Server.pumpkins.mine()

  <title>"My patch"</title>
  <header>
    <hgroup>
      <h1>"My patch"</h1><p>"The pumpkins you've grown, and the seeds you have to spare."</p>
    </hgroup>
    <a class="button primary" href="/patch/record"><Icon name={icons.plus}/>"Record a pumpkin"</a>
  </header>
  if @mine.max_by(it => it.pumpkin.weight) is some(best) {
    <dl class="stats">
      <div><dt>"Personal best"</dt><dd>"{locale.number(best.pumpkin.weight)} lb"</dd></div>
      <div><dt>"Pumpkins"</dt><dd>{@mine.size}</dd></div>
      <div><dt>"Seeds given"</dt><dd>{@mine.sum(it => it.stock?.granted else 0)}</dd></div>
    </dl>
    <ul class="list">
      for own in @mine key own.pumpkin.id {
        <li>
          <PumpkinTitle pumpkin={own.pumpkin}/>
          if own.stock is some(stock) {
            <SeedsLeft stock={stock}/>
          } else {
            <span class="muted">"No seeds on offer"</span>
          }
        </li>
      }
    </ul>
  } else {
    <div class="empty">
      <PumpkinArt color={:green}/>
      <p>"Nothing on the vine yet. Record a pumpkin that you grew, and you can offer its seeds."</p>
    </div>
  }
}
