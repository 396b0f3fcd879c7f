// One pumpkin, with its ancestors and its offspring.
import icons { Icon }
import locale
import ../../share/figures { Figure, percent }
import ../../src/details { Pounds }
import ../../src/offers
import ../../src/plans
import ../../src/registry
import ../../src/summary { Summary }
import ./changing_hands { GiveUpButton, HandOverForm, TakeOverCard }
import ./family_tree { FamilyTree }
import ./plan_views { PlanButton }
import ./pumpkin_views { PumpkinArt, PumpkinTitle }
import ./seed_packet { SeedPacket }
import ./shell { Shell }

view PumpkinScreen(id: Text) at "/pumpkins/{id}" in Shell {
  live profile = await Server.registry.profile(id)
  live packet = await Server.offers.packet(id)
  live plan = await Server.plans.mine()
  live pumpkin = @profile.pumpkin

  <title>{@pumpkin.name}</title>
  <header>
    <Heading pumpkin={@pumpkin} inbreeding={@profile.inbreeding}/>
    <a class="button" href="/cross/{id}"><Icon name={icons.git_merge}/>"Cross with this"</a>
    <PlanButton id={id} plan={@plan}/>
    if @profile.may_edit {
      <a class="button" href="/pumpkins/{id}/edit"><Icon name={icons.pencil}/>"Edit"</a>
    }
    if @profile.may_give_up { <GiveUpButton pumpkin={@pumpkin}/> }
  </header>
  if not @profile.notes.is_blank() { <p class="note">{@profile.notes}</p> }
  <SeedPacket pumpkin={@pumpkin} packet={@packet}/>
  if @profile.may_take_over { <TakeOverCard pumpkin={@pumpkin}/> }
  if @profile.may_hand_over { <HandOverForm pumpkin={@pumpkin}/> }
  <section>
    <hgroup>
      <h2>"Family tree"</h2>
      <p>"♀ gave the seed for the mother plant, and ♂ for the pollen plant."</p>
    </hgroup>
    <FamilyTree tree={@profile.tree}/>
  </section>
  <section>
    <h2>"Offspring"</h2>
    if @profile.offspring.is_empty() {
      <p class="muted">"Nobody has recorded a pumpkin from its seeds yet."</p>
    }
    <ul class="list offspring">
      for child in @profile.offspring { <li><PumpkinTitle pumpkin={child}/></li> }
    </ul>
  </section>
}

view Heading(pumpkin: Summary, inbreeding: Figure?) {
  <div class="row portrait">
    <PumpkinArt color={pumpkin.color}/>
    <hgroup>
      <h1>{pumpkin.name}</h1>
      <p>{pumpkin.cross}</p>
      <p>"{in_both_units(pumpkin.weight)} · Grown by {pumpkin.grower}"</p>
      <p>
        "Inbreeding: "
        <strong class="own-figure">{inbreeding.map(percent) else "Not known"}</strong>
      </p>
    </hgroup>
  </div>
}

fn in_both_units(weight: Pounds) -> Text {
  kilograms = F64(weight.units) / 10.0 * 0.45359237
  "{locale.number(weight)} lb ({locale.number(kilograms, decimals: 1)} kg)"
}
