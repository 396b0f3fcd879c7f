// A grower's own pumpkins.
import icons { Icon }
import locale
import ../../src/details { Pounds }
import ../../src/mailbox
import ../../src/pumpkins { OwnPumpkin }
import ./offer_form { OfferDialog }
import ./pumpkin_views { PumpkinArt }
import ./seed_packet { SeedsLeft }
import ./shell { Shell }

view PatchScreen() at "/patch" in Shell {
  live mine = await Server.pumpkins.mine()
  live seeds_given = await Server.mailbox.seeds_given()

  <title>"My patch"</title>
  <header>
    <hgroup>
      <h1>"My patch"</h1><p>"The pumpkins you've grown, and the seeds you have to spare."</p>
    </hgroup>
    <a class="button primary" href="/patch/record"><Icon name={icons.plus}/>"Record a pumpkin"</a>
  </header>
  if @mine.max_by(it => it.pumpkin.weight) is some(best) {
    <dl class="stats">
      <div><dt>"Personal best"</dt><dd>"{locale.number(best.pumpkin.weight)} lb"</dd></div>
      <div><dt>"Pumpkins"</dt><dd>{@mine.size}</dd></div>
      <div><dt>"Seeds given"</dt><dd>{@seeds_given}</dd></div>
    </dl>
    <ul class="patch">
      for own in @mine key own.pumpkin.id { <PatchCard own={own} best={best.pumpkin.weight}/> }
    </ul>
  } else {
    <div class="empty">
      <PumpkinArt color={:green}/>
      <p>"Nothing on the vine yet. Record a pumpkin that you grew, and you can offer its seeds."</p>
    </div>
  }
}

// The pumpkin is drawn larger the nearer it comes to the grower's `best`.
view PatchCard(own: OwnPumpkin, best: Pounds) {
  live pumpkin = own.pumpkin
  live verb = if own.stock is none { "Offer seeds" } else { "Change offer" }
  var is_offering = false

  <li class="card">
    <div class="plot">
      <div style.width="{50 + 100 * @pumpkin.weight.units / best.units}px">
        <PumpkinArt color={@pumpkin.color}/>
      </div>
    </div>
    <a class="pumpkin-name" href="/pumpkins/{@pumpkin.id}">{@pumpkin.name}</a>
    <small class="muted">{@pumpkin.cross}</small>
    if own.stock is some(stock) { <SeedsLeft stock={stock}/> }
    <button aria-label="{@verb}: {@pumpkin.name}" on.click={@is_offering = true}>{@verb}</button>
    if @is_offering {
      <OfferDialog pumpkin={@pumpkin} saved={own.stock?.terms} on.close={@is_offering = false}/>
    }
  </li>
}
