// Picking a pumpkin to cross with, and then the offers ranked against it.
import router
import extra/data_table/pagination { Pagination }
import ../../share/figures { percent }
import ../../src/crosses { Candidate, Order }
import ../../src/plans
import ./comparison { ComparisonCard }
import ./kinship_views { SharedCount, relation_name }
import ./missing_pumpkin { MissingPumpkin }
import ./plan_views { PlanButton, PlanList }
import ./pumpkin_picker { PumpkinSearch }
import ./pumpkin_views { PumpkinArt }
import ./shell { Shell }

view PickMateScreen() at "/cross" in Shell {
  live plan = await Server.plans.mine()

  <title>"Find a cross"</title>
  <div class="stack pick-mate">
    <div class="row couple" aria-hidden="true">
      <PumpkinArt color={:orange}/>"×"<PumpkinArt color={:cream}/>
    </div>
    <hgroup>
      <h1>"Which pumpkin do you hope to cross with?"</h1>
      <p>"We'll rank every offer by the ancestors they share, and draw both family trees."</p>
    </hgroup>
    <PumpkinSearch label="Find a pumpkin" on.pick={router.push("/cross/{value}")}/>
    <MissingPumpkin question="Is it not on record?"/>
    if not @plan.is_empty() {
      <h2>"Or pick from your plan"</h2>
      <PlanList plan={@plan}/>
    }
  </div>
}

view CrossScreen(
  id: Text,
  edit order: Order = :closest,
  edit page: Int = 1,
  edit offer: Text? = none,
) at "/cross/{id}" in Shell {
  live ranking = await Server.crosses.ranking(id, @order, @page, @offer)
  live plan = await Server.plans.mine()
  live mate = @ranking.mate
  var turns = 0

  fn turn_to(new_order: Order, new_page: Int) {
    (@order, @page, @offer) = (new_order, new_page, none)
    @turns += 1
  }

  <title>"Cross with {@mate.name}"</title>
  <header>
    <hgroup>
      <h1>"Cross with {@mate.name}"</h1>
      if @order is :closest | :farthest {
        <p>"Offers are ranked by the ancestors they share with it, within three generations."</p>
      } else {
        <p>"Offers are ranked by how inbred a cross with it would be, within three generations."</p>
      }
    </hgroup>
    <PlanButton id={id} plan={@plan}/>
    <a class="button" href="/cross">"Pick another"</a>
  </header>
  <div class="cross">
    <div class="stack ranking">
      <OrderButtons order={@order} on.change={turn_to(value, 1)}/>
      if @ranking.candidates.is_empty() { <p class="empty">"No seeds are on offer right now."</p> }
      // On a phone, the key sends this back to its start at each turn, and when its offers come.
      <ol key={(@turns, @ranking.order, @ranking.page)} start={@ranking.first_rank}>
        for candidate in @ranking.candidates key candidate.pumpkin.id {
          <CandidateRow
            candidate={candidate}
            is_chosen={@ranking.comparison?.pumpkin.id == candidate.pumpkin.id}
            on.choose={@offer = candidate.pumpkin.id}
          />
        }
      </ol>
      if @ranking.page_count > 1 {
        <Pagination
          page={@ranking.page}
          page_count={@ranking.page_count}
          on.change={turn_to(@order, value)}
        />
      }
    </div>
    if @ranking.comparison is some(comparison) {
      // Using the card keeps it here, even if another offer then takes first place.
      <div on.focusin={@offer = comparison.pumpkin.id}>
        <ComparisonCard
          key={comparison.pumpkin.id}
          mate={@mate}
          mate_tree={@ranking.mate_tree}
          comparison={comparison}
        />
      </div>
    }
  </div>
}

view OrderButtons(order: Order, on.change: Order) {
  <div class="segmented" role="group" aria-label="Order">
    for choice in Order.all {
      <button aria-pressed={order == choice} on.click={on.change(choice)}>
        {order_name(choice)}
      </button>
    }
  </div>
}

table order_name(order: Order) -> Str {
  :closest      => "Most shared"
  :farthest     => "Fewest shared"
  :most_inbred  => "Most inbred"
  :least_inbred => "Least inbred"
}

view CandidateRow(candidate: Candidate, is_chosen: Bool, on.choose) {
  <li>
    <button class="plain candidate" aria-pressed={is_chosen} on.click={on.choose()}>
      <PumpkinArt color={candidate.pumpkin.color}/>
      <span class="words">
        <span class="pumpkin-name">{candidate.pumpkin.name}</span>
        <small class="muted">
          "{relation_name(candidate.kinship.relation)} · {candidate.seeds_left} left"
        </small>
      </span>
      <SharedCount count={candidate.kinship.shared_count}/>
      <span class="figures">
        <span class="places">"{candidate.places_known} of 14 places known"</span>
        <span>"Inbreeding " <strong class="figure">{percent(candidate.inbreeding)}</strong></span>
      </span>
    </button>
  </li>
}
