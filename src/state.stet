// What the server saves, and the rules that it follows. Rows are held in memory, and each change is
// synced to a log on disk before the reply is sent.
import server/members
import server/private_rows { Private }
import server/saved_state
import server/store
import ./details { Details }
import ./invariants
import ./lineage
import ./names
import ./roles { Role }
import ./rules
import ./seeds { Address, Offer, Request }

// A form shows the message that follows each `where`.
pub type UserName = Text
  where not it.is_blank() and it.char_count() <= 100, "Enter a name of up to 100 characters."

// The member who looks after a pumpkin's record. That's its grower, or if they aren't a member,
// whoever recorded it.
pub type Keeper = grower(Text) | recorder(Text)

pub data Pumpkin { keeper: Keeper, details: Details }

pub fn Pumpkin.is_grown_by(self, user_id: Str) -> Bool {
  // The rules and the mutations both call this, so only this claim would notice a mistake in it.
  claim result == (@keeper == Keeper.grower(user_id))

  @keeper is :grower(id) and id == user_id
}

pub fn Pumpkin.is_kept_by(self, user_id: Str) -> Bool {
  // The rules and the mutations share this one too.
  claim result == (@keeper == Keeper.grower(user_id) or @keeper == Keeper.recorder(user_id))

  match @keeper {
    :grower(id) | :recorder(id) => id == user_id
  }
}

pub data PumpkinIndexes {
  grower: store.Index<Text>,
  name: store.Index<Text>,
  parent: store.Index<Text>,
}

pub PumpkinIndexes is store.Indexes<Text, Pumpkin> {
  fn add_keys(edit self, _id: Text, pumpkin: Pumpkin) {
    if pumpkin.keeper is :grower(id) { @grower.add(id) }

    // A rule keeps names unique. If this index did, the server wouldn't start on two names that an
    // earlier release took to be different.
    @name.add(names.matching_key(pumpkin.details.name()))
    if pumpkin.details.mother is some(mother) { @parent.add(mother) }
    if pumpkin.details.pollinator is some(pollinator) { @parent.add(pollinator) }
  }
}

pub type Pumpkins = store.Table<Text, Pumpkin, store.InMemory, PumpkinIndexes>

pub data RequestIndexes {
  pumpkin: store.Index<Text>,
  grower: store.Index<Text>,
  asker: store.Index<Text>,
  waiting: store.Index<(Text, Text)>,     // by asker and pumpkin
  unanswered: store.Index<(Text, Text)>,  // by asker and pumpkin
}

pub RequestIndexes is store.Indexes<Text, Request> {
  fn add_keys(edit self, _id: Text, request: Request) {
    @pumpkin.add(request.pumpkin_id)
    @grower.add(request.grower_id)
    @asker.add(request.asker_id)
    if request.status is :waiting { @waiting.add_unique((request.asker_id, request.pumpkin_id)) }
    if request.status is :waiting | :withdrawn {
      @unanswered.add((request.asker_id, request.pumpkin_id))
    }
  }
}

pub const most_planned = 12

// The ids of the pumpkins whose seeds someone plans to grow.
pub type Plan = List<Text> where it.size <= most_planned

pub type State {
  // By user id. Show these to others, and not email addresses.
  pub names: store.Table<Text, UserName> = store.Table(),
  // When staff disabled each account that's disabled now, by user id.
  pub disabled: store.Table<Text, Moment> = store.Table(),
  pub pumpkins: Pumpkins = store.Table(),                // by id
  pub offers: store.Table<Text, Offer> = store.Table(),  // by pumpkin id
  pub requests: store.Table<Text, Request, store.InMemory, RequestIndexes> = store.Table(),
  pub addresses: store.Table<Text, Private<Address>> = store.Table(),  // by user id
  pub plans: store.Table<Text, Private<Plan>> = store.Table(),         // by user id
}

pub State is store.Tables

pub fn State.has_grower_left(self, pumpkin_id: Str) -> Bool {
  @pumpkins.get(pumpkin_id)?.keeper is some(:grower(id)) and @disabled.has(id)
}

pub fn State.has_keeper_left(self, pumpkin: Pumpkin) -> Bool {
  match pumpkin.keeper {
    :grower(id) | :recorder(id) => @disabled.has(id)
  }
}

pub const database = saved_state.Database<State>.new()

// Users sign in with an email address that they've shown is theirs. Their session is in a cookie.
pub const store_options: saved_state.Options = saved_state.Options {
  members: members.Options {
    token_transport: :cookie,
    names: :confirmed_emails,
    // So that an admin who leaves can be removed by another. Any admin can then demote or disable
    // the rest.
    top_role: Role.admin.rank(),
  },
}

pub State is saved_state.Stored {
  keeps_members = true
  keeps_jobs = true
  staff_role = Role.staff.rank()  // The lowest rank for an export that takes `Staff`.

  // This runs after every change, whichever mutation, job or sign-up made it. If a rule is broken,
  // nothing is saved. Each `proved require` has `stet prove` show that no mutation can break it.
  fn rules(before: State, after: State, edit tx: saved_state.Tx) {
    // A new table won't compile until it's listed here. Give it a rule too.
    State { names: _, disabled: _, pumpkins: _, offers: _, requests: _, addresses, plans } = after

    tx.guard_rule("only staff can set someone else's name", rules.only_own_name(before, after, tx))
    tx.guard_rule("only staff can disable a grower", rules.only_staff_disable(before, after, tx))
    tx.guard_rule("a pumpkin is never given another's name", rules.only_free_names(before, after))
    tx.guard_rule("nobody can bury a grower in requests", rules.few_unanswered(before, after))

    still_theirs = rules.growers_keep_pumpkins(before, after, tx)
    kept_growers = tx.keeps_rule("a grower who isn't disabled is never robbed", still_theirs)
    proved require kept_growers

    same_trees = rules.trees_outlast_keepers(before, after)
    kept_trees = tx.keeps_rule("no change of hands alters a family tree", same_trees)
    proved require kept_trees

    own_pumpkins = rules.only_own_pumpkins(before, after, tx)
    kept_pumpkins = tx.keeps_rule("only its keeper can change a pumpkin", own_pumpkins)
    proved require kept_pumpkins

    own_parents = rules.only_grower_changes_parents(before, after, tx)
    kept_parents = tx.keeps_rule("only its grower can change a pumpkin's parents", own_parents)
    proved require kept_parents

    nothing_open = rules.nothing_left_open(before, after)
    kept_shut = tx.keeps_rule("a pumpkin that loses its grower leaves nothing open", nothing_open)
    proved require kept_shut

    own_offers = rules.only_own_offers(before, after, tx)
    kept_offers = tx.keeps_rule("only its grower can offer a pumpkin's seeds", own_offers)
    proved require kept_offers

    grants_stand = rules.grants_stand(before, after)
    kept_grants = tx.keeps_rule("a grant is never taken back", grants_stand)
    proved require kept_grants

    to_members = rules.no_grants_to_leavers(before, after)
    kept_askers = tx.keeps_rule("nothing is granted to someone who has left", to_members)
    proved require kept_askers

    proper_steps = rules.only_proper_steps(before, after, tx)
    kept_requests =
      tx.keeps_rule("only the grower can answer a request, and only once", proper_steps)
    proved require kept_requests

    own_address = rules.only_own_row(before.addresses, addresses, tx)
    kept_addresses = tx.keeps_rule("only you can change your address", own_address)
    proved require kept_addresses

    own_plan = rules.only_own_row(before.plans, plans, tx)
    kept_plans = tx.keeps_rule("only you can change your plan", own_plan)
    proved require kept_plans

    // `invariants` looks for a loop only from the rows that changed. This is about all the rows.
    if not tx.skips_proof {
      proof lineage.new_loop_has_changed_row(before.pumpkins, after.pumpkins)
      proved require if lineage.is_free_of_loops(before.pumpkins) {
        lineage.is_free_of_loops(after.pumpkins)
      }
    }
  }

  // This runs after every change too, and on all the rows when a new release starts.
  fn invariants(before: State, after: State, edit checks: saved_state.Checks) {
    has_no_loop = invariants.has_no_loop(before.pumpkins, after.pumpkins)
    kept_ancestry = checks.keeps_rule("no pumpkin is its own ancestor", has_no_loop)
    proved require kept_ancestry

    parents_exist = invariants.parents_exist(before.pumpkins, after.pumpkins)
    checks.guard_rule("a parent is a recorded pumpkin", parents_exist)

    has_pumpkins = invariants.offers_have_pumpkins(before, after)
    kept_offers = checks.keeps_rule("an offer has a pumpkin", has_pumpkins)
    proved require kept_offers

    grants_add_up = invariants.grants_add_up(before, after)
    kept_totals = checks.keeps_rule("an offer counts every seed that's been granted", grants_add_up)
    proved require kept_totals

    is_within_offers = invariants.grants_are_within_offers(before, after)
    kept_limit = checks.keeps_rule("grants never exceed the number offered", is_within_offers)
    proved require kept_limit
  }
}

pub proof fn new_state_has_no_loop() { claim lineage.is_free_of_loops(State {}.pumpkins) }
