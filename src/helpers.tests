// Steps that many scenes share. Each makes the calls that the page would.
import calls { Edit, Seen }
import test_tabs { BrowserTab, role }
import server/scenarios { TestClient }
import ./details { Details, Weight }
import ./mailbox
import ./non_members
import ./offers
import ./plans
import ./pumpkins
import ./registry
import ./requests
import ./seeds { Terms }

// Reads a name such as "1500 Alder 2026".
pub fn named(name: Str, mother: Text? = none, pollinator: Text? = none) -> Details {
  [pounds, grower_name, year] = name.words().list() else panic("a name has three words")
  Details {
    weight: details.Pounds.read(pounds) else panic("a name starts with a weight"),
    grower_name,
    year: year.to_int() else panic("a name ends in a year"),
    mother,
    pollinator,
  }
}

// Returns the new pumpkin's id.
pub fn grow(grower: TestClient, name: Str, mother: Text? = none, pollinator: Text? = none) -> Text {
  grower.send(Server.pumpkins.record(named(name, mother, pollinator)))
}

pub fn sibbed(name: Str, parent: Text) -> Details {
  Details { ..named(name, parent, parent), if_same_parent: :sibbed }
}

pub fn correct(grower: TestClient, id: Str, change: fn(edit Details)) {
  saved = grower.send(Server.pumpkins.to_edit(id))
  var changed = copy saved
  change(edit changed)
  _ = grower.send(Server.pumpkins.update(id, Edit.of(saved, changed)))
}

// Records a pumpkin, offers its seeds, and returns its id.
pub fn offer(
  grower: TestClient,
  name: Str,
  offered: Int,
  mother: Text? = none,
  pollinator: Text? = none,
) -> Text {
  id = grow(grower, name, mother, pollinator)
  grower.send(Server.offers.start(id, Terms { offered }))
  id
}

pub fn offer_up_to_five(grower: TestClient, name: Str, offered: Int) -> Text {
  id = grow(grower, name)
  grower.send(Server.offers.start(id, Terms { offered, most_each: 5 }))
  id
}

pub fn change_offer(grower: TestClient, id: Str, change: fn(edit Terms)) {
  saved = grower.send(Server.offers.packet(id)).stock?.terms else panic("there's no offer")
  var changed = copy saved
  change(edit changed)
  _ = grower.send(Server.offers.update(id, Edit.of(saved, changed)))
}

// Returns the new request's id.
pub fn ask_for(asker: TestClient, pumpkin_id: Str, wanted: Int) -> Text {
  asker.send(Server.requests.ask(pumpkin_id, wanted, "", "1 Vine Lane"))
}

// What became of each request to a grower, oldest first.
pub fn answers(grower: TestClient) -> Text {
  grower.send(Server.mailbox.received())
    .map(it => if it.status is :granted { Text("{it.granted}") } else { Text(it.status.name) })
    .join(" ")
}

pub fn seeds_left(member: TestClient, id: Str) -> Int {
  member.send(Server.offers.packet(id)).stock?.left else panic("there's no offer")
}

// The name of each offer on the first screen, and its seeds left.
pub fn listed(member: TestClient) -> List<(Text, Int)> {
  member.send(Server.plans.offers_against()).map(it => (it.pumpkin.name, it.seeds_left))
}

pub fn seen_name(member: TestClient, id: Str) -> Seen<Text> {
  Seen.of(member.send(Server.registry.profile(id)).pumpkin.name)
}

pub fn give_up(grower: TestClient, id: Str) {
  grower.send(Server.non_members.give_up(id, seen_name(grower, id)))
}

pub fn take_over(staff: TestClient, id: Str) {
  staff.send(Server.non_members.take_over(id, seen_name(staff, id)))
}

pub fn hand_over(staff: TestClient, id: Str, grower_id: Str) {
  staff.send(Server.non_members.hand_over(id, seen_name(staff, id), grower_id))
}

// Chooses a pumpkin in a picker, by typing its weight and clicking its name.
pub fn pick(tab: BrowserTab, field: Str, name: Str) {
  tab.type(field, name.cut(' ').0)
  tab.click(role(:option, name))
}
