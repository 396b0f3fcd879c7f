// Steps that many scenes share.
//
// `Server.FILE.NAME(…)` makes the call that the page would. A client's `send` sends it and returns
// the result, or fails as it would on the page. `post_call` returns the whole reply.
import calls { Edit, Seen }
import test_tabs { BrowserTab, css, role }
import server/scenarios {
  Checkpoint, Reply, TestClient, anonymous, as_user, becomes_true, checkpoint, last_as_reply, wait,
}
import ../share/joining { anyone_may_join }
import ./account
import ./details { Details }
import ./mailbox
import ./non_members
import ./offers
import ./people
import ./plans
import ./pumpkins
import ./registry
import ./requests
import ./reset
import ./roles { Role }
import ./seeds { Terms }

// ## Members

pub fn joined(name: Str) -> TestClient {
  if not anyone_may_join { return invited(name).0 }
  since = checkpoint()
  _ = post_join(name, none)
  as_user(name).with_login(post_join(name, mailed_code(name, since)))
}

pub fn post_join(name: Str, code: Text?) -> Reply {
  anonymous().post_call(Server.account.join(name, "{name}@example.com", "a-password", code))
}

// Returns someone whom the admin has invited, and their account's id.
pub fn invited(name: Str, role: Role = :member) -> (TestClient, Text) {
  (admin, since) = (signed_in("admin"), checkpoint())
  admin.send(Server.people.invite(name, "{name}@example.com", role))
  anonymous().send(Server.reset.set_password(mailed_code(name, since), "a-password"))
  (signed_in(name), id_of(admin, name))
}

pub fn id_of(staff: TestClient, name: Str) -> Text {
  everyone = staff.send(Server.people.list())
  copy (everyone.first_where(it => it.email == "{name}@example.com") else panic("not listed")).id
}

// The settings in `play` add an admin, who is `signed_in("admin")`.
pub fn signed_in(name: Str) -> TestClient {
  signing_in = Server.account.sign_in("{name}@example.com", "a-password")
  as_user(name).with_login(anonymous().post_call(signing_in))
}

// ## Emails

// Returns the code in the newest mail to them, which starts with that or with a link that ends in
// it.
pub fn mailed_code(name: Str, since: Checkpoint) -> Text {
  to_them: Text = "MAIL {name.lower_ascii()}@example.com"
  expect becomes_true(20s, () => not since.outgoing_calls(to_them).is_empty())
  line = copy last_as_reply(since.outgoing_calls(to_them)).body.lines()[0]
  Text(line.cut('#').1 else line)
}

// Waits for the mail to go out, and returns the first line of each that was sent to this member.
pub fn news_for(name: Str, since: Checkpoint) -> List<Text> {
  wait(10s)
  sent = since.outgoing_calls("MAIL {name}@example.com")
  sent.map(call => Text(last_as_reply([call]).body.lines()[0]))
}

// ## Pumpkins

// Reads a name such as "1500 Alder 2026".
pub fn named(name: Str, mother: Text? = none, pollinator: Text? = none) -> Details {
  [pounds, grower_name, year] = name.words().list() else panic("a name has three words")
  Details {
    weight: details.Pounds.read(pounds) else panic("a name starts with a weight"),
    grower_name,
    year: year.to_int() else panic("a name ends in a year"),
    mother,
    pollinator,
  }
}

// Returns the new pumpkin's id.
pub fn grow(grower: TestClient, name: Str, mother: Text? = none, pollinator: Text? = none) -> Text {
  grower.send(Server.pumpkins.record(named(name, mother, pollinator)))
}

pub fn sibbed(name: Str, parent: Text) -> Details {
  Details { ..named(name, parent, parent), if_same_parent: :sibbed }
}

pub fn correct(grower: TestClient, id: Str, change: fn(edit Details)) {
  saved = grower.send(Server.pumpkins.to_edit(id))
  var changed = copy saved
  change(edit changed)
  _ = grower.send(Server.pumpkins.update(id, Edit.of(saved, changed)))
}

// ## Offers and requests

// Records a pumpkin, offers its seeds, and returns its id.
pub fn offer(
  grower: TestClient,
  name: Str,
  offered: Int,
  mother: Text? = none,
  pollinator: Text? = none,
  most_each: Int = 3,
) -> Text {
  id = grow(grower, name, mother, pollinator)
  grower.send(Server.offers.start(id, Terms { offered, most_each }))
  id
}

pub fn change_offer(grower: TestClient, id: Str, change: fn(edit Terms)) {
  saved = grower.send(Server.offers.packet(id)).stock?.terms else panic("there's no offer")
  var changed = copy saved
  change(edit changed)
  _ = grower.send(Server.offers.update(id, Edit.of(saved, changed)))
}

// Returns the new request's id.
pub fn ask_for(asker: TestClient, pumpkin_id: Str, wanted: Int) -> Text {
  asker.send(Server.requests.ask(pumpkin_id, wanted, "", "1 Vine Lane"))
}

// What became of each request to a grower, oldest first.
pub fn answers(grower: TestClient) -> Text {
  grower.send(Server.mailbox.received())
    .map(it => if it.status is :granted { Text("{it.granted}") } else { Text(it.status.name) })
    .join(" ")
}

// The address on each request to a grower, oldest first.
pub fn addresses_seen_by(grower: TestClient) -> List<Text?> {
  grower.send(Server.mailbox.received()).map(letter => letter.address)
}

pub fn seeds_left(member: TestClient, id: Str) -> Int {
  member.send(Server.offers.packet(id)).stock?.left else panic("there's no offer")
}

// The name of each offer on the first screen, and its seeds left.
pub fn listed(member: TestClient) -> List<(Text, Int)> {
  member.send(Server.plans.offers_against()).map(it => (it.pumpkin.name, it.seeds_left))
}

// ## Changing hands

pub fn seen_name(member: TestClient, id: Str) -> Seen<Text> {
  Seen.of(member.send(Server.registry.profile(id)).pumpkin.name)
}

pub fn give_up(grower: TestClient, id: Str) {
  grower.send(Server.non_members.give_up(id, seen_name(grower, id)))
}

pub fn take_over(staff: TestClient, id: Str) {
  staff.send(Server.non_members.take_over(id, seen_name(staff, id)))
}

pub fn hand_over(staff: TestClient, id: Str, grower_id: Str) {
  staff.send(Server.non_members.hand_over(id, seen_name(staff, id), grower_id))
}

// ## On the page

pub fn sign_in_by_form(tab: BrowserTab, name: Str, password: Str) {
  tab.type("Email", "{name}@example.com")
  tab.type("Password", password)
  tab.click("Sign in")
}

// Chooses a pumpkin in a picker, by typing its weight and clicking its name.
pub fn pick(tab: BrowserTab, field: Str, name: Str) {
  tab.type(field, name.cut(' ').0)
  tab.click(role(:option, name))
}

// The grower's name in each offer of the ranking or the first screen, as "D E" for the offers
// 1300 D 2020 and 1400 E 2020.
pub fn letters(tab: BrowserTab) -> Text {
  names = tab.texts(css(".candidate .pumpkin-name, td .pumpkin-name"))
  names.map(name => Text(name.words().list()[1])).join(" ")
}
