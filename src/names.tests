// Which names are the same, and what follows for recording, renaming and finding a pumpkin.
import test_tabs { role }
import server/scenarios { TestClient }
import ./details { Details, Weight }
import ./helpers { correct, grow, joined }
import ./main { play }
import ./non_members
import ./pumpkins
import ./registry
import ./rules
import ./state { State }

with scenarios

fn grown(weight: Weight, grower_name: Str, year: Int = 2015) -> Details {
  Details { weight, grower_name, year }
}

// ## Which names are the same

fn key_with(surname: Str) -> Text { matching_key(grown(1500, surname).name()) }

test "the spelling key ignores case and keyboards, and the matching key ignores more" {
  shown: List<Text> = ["1500 O’Brien 2015", "1500 O BRIEN 2015"]
  expect shown.map(name => spelling_key(name)) == ["1500 o'brien 2015", "1500 o brien 2015"]
  expect shown.all(name => matching_key(name) == "1500 obrien 2015")
}

test "an apostrophe or a dash doesn't count, whether NFKC would destroy it or make it" {
  expect key_with(each("O´Brien", "O\u{2033}Brien", "O⁻Brien")) == key_with("OBrien")
}

test "digits and commas count" {
  expect key_with(each("Alder 2", "Alder,")) != key_with("Alder")
}

// A surname is made of these, and each row has the ways that one gets typed or pasted.
table Letter | spellings: List<Text> {
  a          | ["a", "A", "\u{ff41}"]
  accented_a | ["\u{e1}", "\u{c1}", "a\u{301}", "a\u{200b}\u{301}"]
  b          | ["b", "B"]
  i          | ["i", "I", "\u{131}", "\u{130}", "I\u{307}", "i\u{307}"]
  accented_i | ["\u{ed}", "\u{cd}", "\u{131}\u{301}", "\u{130}\u{301}"]
  z          | ["z", "Z"]
  dotted_z   | ["\u{17c}", "\u{17b}", "z\u{307}"]
  five       | ["5", "\u{ff15}"]
}

// Any of these may stand before or after a letter.
const uncounted: List<Text> = [
  "", "\u{200b}", "\u{ad}", "\u{200e}", "\u{feff}", "\u{0}",                     // invisible
  " ", "  ", "\u{a0}", "\t", " \u{200b} ", "\u{202f}",                           // spaces
  "'", "\u{2019}", "\u{2018}", "\u{2bc}", "\u{2bb}", "`", "\u{b4}", "\u{ff07}",  // apostrophes
  "\u{2032}", "\u{2b9}",                                                         // primes
  "-", "\u{2010}", "\u{2011}", "\u{2013}", "\u{2212}",                           // hyphens
  ".", ". ", "\u{ff0e}",                                                         // periods
]

// A letter, with a choice of its spelling and of what's before and after it.
type Typed = List<(Letter, u8, u8, u8)> where 1 <= it.size <= 4

fn surname_of(typed: Typed) -> Text {
  var surname = ""
  for (letter, spelling, before, after) in typed {
    surname.add(uncounted[Int(before) % uncounted.size])
    surname.add(letter.spellings[Int(spelling) % letter.spellings.size])
    surname.add(uncounted[Int(after) % uncounted.size])
  }

  surname
}

test "names are the same exactly when they have the same letters" (first: Typed, second: Typed) {
  plain: Typed = first.map(it => (it.0, u8(0), u8(0), u8(0)))
  expect key_with(surname_of(first)) == key_with(surname_of(plain))
  expect (key_with(surname_of(first)) == key_with(surname_of(second)))
    == (first.map(it => it.0) == second.map(it => it.0))
}

test "a weight and a year count in full, and don't run into the grower's name" {
  var keys = Set<Text>()
  weights: List<Weight> = [15, 150, 150.5, 1505]
  for weight in weights {
    for grower_name in ["x", "5x", ".5 x", "0 x", "x 2015", "."] {
      for year in [2015, 2016] {
        keys.add(matching_key(grown(weight, grower_name, year).name()))
      }
    }
  }

  // Only "5x" and ".5 x" are the same.
  expect keys.size == 4 * 5 * 2
}

test "no space, dash, invisible character or change of case in all of Unicode makes a new name" {
  for code in 0..=0x10ffff {
    c = Char.of(code) else continue
    if c.is_space() or unicode.is_default_ignorable(c) or unicode.category(c) is :dash_punctuation {
      expect key_with("{c}Al{c}der{c}") == key_with("Alder")
    } else if unicode.is_upper(c) or unicode.is_lower(c) {
      for other_case in [unicode.upper("{c}"), unicode.lower("{c}")] {
        expect key_with(other_case) == key_with("{c}")
      }
    }
  }
}

// ## Recording and finding

// Returns the new pumpkin's id.
fn record(grower: TestClient, pumpkin: Details) -> Text {
  grower.send(Server.pumpkins.record(pumpkin))
}

fn names_in_patch(grower: TestClient) -> List<Text> {
  grower.send(Server.pumpkins.mine()).map(it => it.pumpkin.name).sorted()
}

test "a pumpkin is recorded once, however its name is typed or pasted" {
  play(() => {
    (ann, bo) = (joined("ann"), joined("bo"))
    other = grow(bo, "900 Birch 2015")
    cases: List<(Details, List<Text>)> = [
      (grown(1500, "Alder"), [" ALDER", "Alder\u{200b}"]),
      (grown(1500, "van Dam"), ["van\u{a0}Dam"]),
      (grown(1500, "Yıldız"), ["YILDIZ", "Yildiz"]),
      (grown(1500, "Çelik"), ["ÇELİK"]),
      (grown(1500, "McMullen"), ["Mc Mullen", "Mc-Mullen"]),
      (grown(1500, "O'Brien"), ["O\u{2019}Brien", "O′Brien", "OBrien"]),
      (grown(1505, "St. Laurent"), ["St Laurent"]),
    ]

    for (saved, forms) in cases {
      _ = record(ann, saved)
      refusal = "{saved.weight.units / 10} {saved.grower_name} 2015 has already been recorded."
      for form in forms {
        twin = grown(saved.weight, form)
        expect record(bo, twin) fails e and e.message == refusal
        expect bo.send(Server.non_members.record(twin)) fails e and e.message == refusal
        expect correct(bo, other, it => it = copy twin) fails e and e.message == refusal
      }
    }

    expect names_in_patch(ann) == cases.map(((saved, _)) => saved.name()).sorted()
    expect names_in_patch(bo) == ["900 Birch 2015"]

    _ = (record(bo, grown(1500, "Celik")), record(bo, grown(1500, "MacMullen")))
    _ = (record(bo, grown(1500, "McMullen", 2016)), record(bo, grown(150.5, "St. Laurent")))
    expect names_in_patch(bo) == [
      "150.5 St. Laurent 2015",
      "1500 Celik 2015",
      "1500 MacMullen 2015",
      "1500 McMullen 2016",
      "900 Birch 2015",
    ]
  })
}

test "a picker suggests a pumpkin first for another form of its name, which its keeper may give it"
    with test_tabs {
  play(() => {
    ann = joined("ann")
    id = record(ann, grown(1500, "O'Brien"))
    _ = record(ann, grown(1500.5, "O Brien"))
    tab = ann.open_tab("/")
    for (address, picker) in [("/cross", "Find a pumpkin"), ("/patch/record", "Mother")] {
      tab.visit(address)
      tab.type(picker, "1500 O Brien 2015")
      expect tab.texts(role(:option)) == ["1500 O'Brien 2015", "1500.5 O Brien 2015"]
      tab.type(picker, "1500 OBRİEN 2015")
      expect tab.texts(role(:option)) == ["1500 O'Brien 2015"]
    }

    correct(ann, id, it => it.grower_name = "OBrien")
    expect ann.open_tab("/pumpkins/{id}").is_visible(role(:heading, "1500 OBrien 2015"))
  })
}

// Each of these is found inside another, or inside a year.
const near_weights: List<Weight> = [2, 20, 202, 202.5, 1202, 2025]
const near_surnames: List<Text> = ["Lee", "L\u{e9}e", "Leeman", "van Lee"]

// If it's first, no number of others can crowd it out.
test "a pumpkin is the first suggestion for any form of its name" (choices: List<(u8, u8)>) {
  set_time_limit(2m)
  play(() => {
    ann = joined("ann")
    var ids = Map<Text, Text>()  // by name
    for (weight, surname) in choices {
      recorded = Details {
        weight: near_weights[Int(weight) % near_weights.size],
        grower_name: near_surnames[Int(surname) % near_surnames.size],
        year: 2025,
      }

      if not ids.has(recorded.name()) { ids[recorded.name()] = record(ann, recorded) }
    }

    for name, id in ids {
      other_forms = ["Le e", "L'EE", "-Lee."].map(form => name.replace("Lee", form))
      for typed in [copy name, " {name.lower_ascii()} ", name.replace("van ", "van")]
          + other_forms {
        expect ann.send(Server.registry.suggest(typed)).first()?.id == id
      }
    }
  })
}

// ## Twins that an earlier release saved

// Each row's forms count as one name.
table Surname | forms: List<Text> {
  mcmullen    | ["McMullen", "Mc Mullen", "mc-mullen"]
  macmullen   | ["MacMullen", "Mac.Mullen"]
  yildiz      | ["Yıldız", "YILDIZ", "Yildiz"]
}

data Form { surname: Surname, choice: u8 }

fn Form.pumpkin(self, notes: Str = "") -> Pumpkin {
  grower_name = @surname.forms[Int(@choice) % @surname.forms.size]
  Pumpkin { keeper: :grower("ann"), details: Details { ..grown(1500, grower_name, 1950), notes } }
}

// An earlier release may have saved any twins at all.
type Saved = List<Form> where it.size <= 4

fn state_with(saved: [Form]) -> State {
  var db = State {}
  for at, form in saved { db.pumpkins.insert("{at}", form.pumpkin()) }
  db
}

test "a pumpkin may keep its name, or be given one that counts as no other's" (
  drawn: Saved,
  given: Form,
) {
  // Each is tried with twins that have just the given name, too.
  saved = drawn + List.filled(each(0, 2), given)
  before = state_with(saved)
  changed = given.pumpkin(notes: "Corrected")

  // The last id is a new pumpkin's.
  for id in 0..=saved.size {
    is_kept = saved.get(id)?.pumpkin().details.grower_name == changed.details.grower_name
    is_free =
      (saved[..id] + saved[min(id + 1, saved.size)..]).all(it => it.surname != given.surname)

    var after = copy before
    if is_kept or is_free {
      pumpkins.save(edit after, "{id}", changed, Moment.epoch())
    } else {
      expect pumpkins.save(edit after, "{id}", changed, Moment.epoch()) fails e
        and e.message.ends_with("has already been recorded.")
      after.pumpkins.put("{id}", changed)
    }

    expect rules.only_free_names(before, after) == (is_kept or is_free)
  }
}
