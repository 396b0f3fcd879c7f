// Recording, renaming and finding a pumpkin whose name can be typed in several ways.
import test_tabs { role }
import server/scenarios { TestClient }
import ./details { Details, Weight }
import ./helpers { correct, grow, joined }
import ./main { play }
import ./non_members
import ./pumpkins
import ./rules
import ./state { Pumpkin, State }

with scenarios

fn grown(weight: Weight, grower_name: Str, year: Int = 2015) -> Details {
  Details { weight, grower_name, year }
}

// Returns the new pumpkin's id.
fn record(grower: TestClient, pumpkin: Details) -> Text {
  grower.send(Server.pumpkins.record(pumpkin))
}

test "a name isn't a new one for its spaces, apostrophes, hyphens, periods or kinds of i" {
  play(() => {
    (ann, bo) = (joined("ann"), joined("bo"))
    other = grow(bo, "900 Birch 2015")
    cases: List<(Details, List<Text>)> = [
      (grown(1500, "Yıldız"), ["YILDIZ", "Yildiz"]),
      (grown(1500, "Çelik"), ["ÇELİK"]),
      (grown(1500, "McMullen"), ["Mc Mullen", "Mc-Mullen"]),
      (grown(1500, "O'Brien"), ["O′Brien", "OBrien"]),
      (grown(1505, "St. Laurent"), ["St Laurent"]),
    ]

    for (saved, forms) in cases {
      _ = record(ann, saved)
      refusal = "{saved.name()} has already been recorded."
      for form in forms {
        twin = grown(saved.weight, form)
        expect record(bo, twin) fails e and e.message == refusal
        expect bo.send(Server.non_members.record(twin)) fails e and e.message == refusal
        expect correct(bo, other, it => it = copy twin) fails e and e.message == refusal
      }
    }

    _ = (record(bo, grown(1500, "Celik")), record(bo, grown(1500, "MacMullen")))
    _ = (record(bo, grown(1500, "McMullen", 2016)), record(bo, grown(150.5, "St. Laurent")))
    expect bo.send(Server.pumpkins.mine()).map(it => it.pumpkin.name).sorted() == [
      "150.5 St. Laurent 2015",
      "1500 Celik 2015",
      "1500 MacMullen 2015",
      "1500 McMullen 2016",
      "900 Birch 2015",
    ]
  })
}

test "a picker suggests a pumpkin first for another form of its name, which its keeper may give it"
    with test_tabs {
  play(() => {
    ann = joined("ann")
    id = record(ann, grown(1500, "O'Brien"))
    _ = record(ann, grown(1500.5, "O Brien"))
    tab = ann.open_tab("/")
    for (address, picker) in [("/cross", "Find a pumpkin"), ("/patch/record", "Mother")] {
      tab.visit(address)
      tab.type(picker, "1500 O Brien 2015")
      expect tab.texts(role(:option)) == ["1500 O'Brien 2015", "1500.5 O Brien 2015"]
      tab.type(picker, "1500 OBRİEN 2015")
      expect tab.texts(role(:option)) == ["1500 O'Brien 2015"]
    }

    correct(ann, id, it => it.grower_name = "OBrien")
    expect ann.open_tab("/pumpkins/{id}").is_visible(role(:heading, "1500 OBrien 2015"))
  })
}

// Each row's forms count as one name.
table Surname | forms: List<Text> {
  mcmullen    | ["McMullen", "Mc Mullen", "mc-mullen"]
  macmullen   | ["MacMullen", "Mac.Mullen"]
  yildiz      | ["Yıldız", "YILDIZ", "Yildiz"]
}

data Form { surname: Surname, choice: u8 }

fn Form.pumpkin(self, notes: Str = "") -> Pumpkin {
  grower_name = @surname.forms[Int(@choice) % @surname.forms.size]
  Pumpkin { keeper: :grower("ann"), details: Details { ..grown(1500, grower_name, 1950), notes } }
}

// An earlier release may have saved any twins at all.
type Saved = List<Form> where it.size <= 4

fn state_with(saved: Saved) -> State {
  var db = State {}
  for at, form in saved { db.pumpkins.insert("{at}", form.pumpkin()) }
  db
}

test "a pumpkin may keep its name, or be given one that counts as no other's" (
  saved: Saved,
  given: Form,
) {
  before = state_with(saved)
  changed = given.pumpkin(notes: "Corrected")

  // The last id is a new pumpkin's.
  for id in 0..=saved.size {
    is_kept = saved.get(id)?.pumpkin().details.grower_name == changed.details.grower_name
    is_free =
      (saved[..id] + saved[min(id + 1, saved.size)..]).all(it => it.surname != given.surname)

    var after = copy before
    if is_kept or is_free {
      pumpkins.save(edit after, "{id}", changed, Moment.epoch())
    } else {
      expect pumpkins.save(edit after, "{id}", changed, Moment.epoch()) fails e
        and e.message.ends_with("has already been recorded.")
      after.pumpkins.put("{id}", changed)
    }

    expect rules.only_free_names(before, after) == (is_kept or is_free)
  }
}
