// A grower's plan, and the ways to change it.
import icons { Icon }
import ../../src/plans
import ../../src/summary { Summary }
import ./pumpkin_picker { PumpkinSearch }
import ./pumpkin_views { PumpkinArt }

pub view PlanBed(plan: List<Summary>) {
  <div class="stack bed">
    <div class="row">
      <hgroup>
        <h2>"What I plan to grow"</h2>
        if plan.is_empty() {
          <p>
            "Add the pumpkins whose seeds you'll plant, to see how each offer is related to them."
          </p>
        } else {
          <p>"Pick one to rank the offers against it. Only you can see your plan."</p>
        }
      </hgroup>
      <div class="search">
        <PumpkinSearch label="Add a pumpkin" on.pick={await Server.plans.add(value)}/>
      </div>
    </div>
    if not plan.is_empty() { <PlanList plan={plan}/> }
  </div>
}

pub view PlanList(plan: List<Summary>) {
  <ul class="plan">
    for pumpkin in plan {
      <li>
        <a class="pumpkin-name" href="/cross/{pumpkin.id}">
          <PumpkinArt color={pumpkin.color}/>{pumpkin.name}
        </a>
        <button
          class="ghost icon small"
          aria-label="Remove {pumpkin.name} from my plan"
          on.click={await Server.plans.remove(pumpkin.id)}
        >
          <Icon name={icons.x}/>
        </button>
      </li>
    }
  </ul>
}

pub view PlanButton(id: Text, plan: List<Summary>) {
  live is_planned = plan.any(pumpkin => pumpkin.id == id)

  <button
    on.click={if @is_planned { await Server.plans.remove(id) } else { await Server.plans.add(id) }}
  >
    <Icon name={icons.sprout}/>
    if @is_planned { "Remove from my plan" } else { "Add to my plan" }
  </button>
}
