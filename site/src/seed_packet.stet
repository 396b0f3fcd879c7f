// A pumpkin's seeds: how many are left, and what the person can do about them.
import icons { Icon }
import ../../src/offers { Packet, Stock }
import ../../src/summary { Summary }
import ./ask_form { AskDialog }
import ./offer_form { OfferDialog }

pub view SeedPacket(pumpkin: Summary, packet: Packet) {
  var is_offering = false
  var is_asking = false

  <div class="seed-packet">
    <Icon name={icons.bean} class="emblem"/>
    if packet.stock is some(stock) {
      <SeedsLeft stock={stock}/>
      <div class="terms">
        if not stock.terms.note.is_blank() { <p class="note">{stock.terms.note}</p> }
        <small class="muted">
          "From {pumpkin.grower}, up to {stock.terms.most_each} for each request"
        </small>
      </div>
    } else {
      <p class="terms muted">"No seeds are on offer."</p>
    }
    if packet.may_offer {
      <button class="primary" on.click={@is_offering = true}>
        if packet.stock is none { "Offer seeds" } else { "Change offer" }
      </button>
    } else if packet.reason_not_to_ask is some(reason) {
      if packet.stock is not none { <p class="warning reason">{reason}</p> }
    } else {
      <button class="primary" on.click={@is_asking = true}>"Ask for seeds"</button>
    }
  </div>
  if @is_asking and packet.stock is some(stock) {
    // If the seeds run out meanwhile, the form can still be sent, so that the server can say so.
    <AskDialog
      pumpkin={pumpkin}
      most={stock.left.clamp(1, stock.terms.most_each)}
      on.close={@is_asking = false}
    />
  }
  if @is_offering {
    <OfferDialog pumpkin={pumpkin} saved={packet.stock?.terms} on.close={@is_offering = false}/>
  }
}

pub view SeedsLeft(stock: Stock) {
  <div class="seeds-left">
    <span>
      "{stock.left} of {stock.terms.offered.with_noun("seed", "seeds")} left"
      if stock.terms.is_paused { ", paused" }
    </span>
    <div class="gauge"><div style.width="{100 * stock.left / stock.terms.offered}%"></div></div>
  </div>
}
