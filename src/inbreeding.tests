import server/store
import ./details { Mark }
import ./state { Pumpkin }

// The pumpkins' ids are their positions, and each comes after its parents.
data Record { mother: Int? = none, pollinator: Int? = none, mark: Mark = :selfed }

fn details_of(record: Record) -> Details {
  Details {
    weight: 1000,
    grower_name: "Alder",
    year: 2020,
    mother: record.mother.map(n => "{n}"),
    pollinator: record.pollinator.map(n => "{n}"),
    if_same_parent: record.mark,
  }
}

fn saved(records: [Record]) -> Pumpkins {
  var pumpkins: Pumpkins = store.Table()
  for n, record in records {
    pumpkins.insert("{n}", Pumpkin { keeper: :grower("ann"), details: details_of(record) })
  }

  pumpkins
}

// ## A slow model, from the rules for inbreeding in NOTES.md
// These fractions are all small sums of powers of two, which an F64 holds exactly.

fn draws_parents_of(records: [Record], from: Int?, pumpkin: Int, generations: Int = 3) -> Bool {
  n = from else return false
  generations > 0
    and (n == pumpkin
      or draws_parents_of(records, records[n].mother, pumpkin, generations - 1)
      or draws_parents_of(records, records[n].pollinator, pumpkin, generations - 1))
}

fn as_drawn(records: [Record], first: Int, second: Int) -> List<Record> {
  List.filled_by(records.size, n => {
    is_drawn = draws_parents_of(records, first, n) or draws_parents_of(records, second, n)
    if is_drawn { records[n] } else { Record {} }
  })
}

fn slow_cross(records: [Record], first: Int?, second: Int?) -> F64 {
  (some(a), some(b)) = (first, second) else return 0.0
  later = records[max(a, b)]  // It can't be an ancestor of the earlier one.
  if a != b {
    other = min(a, b)
    return (slow_cross(records, later.mother, other) + slow_cross(records, later.pollinator, other))
      / 2.0
  }

  0.25
    + slow_own(records, a) / 2.0
    + slow_own(records, later.mother) / 8.0
    + slow_own(records, later.pollinator) / 8.0
}

fn slow_own(records: [Record], pumpkin: Int?) -> F64 {
  record = records[pumpkin else return 0.0]
  if record.mother is not none and record.mother == record.pollinator and record.mark is :selfed {
    return 0.5 + slow_own(records, record.mother) / 2.0
  }

  slow_cross(records, record.mother, record.pollinator)
}

fn as_fraction(figure: Figure) -> F64 { F64(figure) / F64(whole) }

fn check_cross(records: [Record], first: Int, second: Int) {
  pumpkins = saved(records)
  (one, other) = (pedigree_of(pumpkins, "{first}"), pedigree_of(pumpkins, "{second}"))
  drawn = as_drawn(records, first, second)
  expect as_fraction(of_cross(one, other)) == slow_cross(drawn, first, second)
  expect of_cross(other, one) == of_cross(one, other)
  expect (of_cross(one, other) == 0) == kinship.shared(one.tree, other.tree).is_empty()

  for mark in Mark.all {
    child = Record { mother: first, pollinator: second, mark }
    expect of_pumpkin(pumpkins, details_of(child)).map(as_fraction)
      == slow_own(drawn + [child], records.size)
  }
}

// Parents are chosen from the last few pumpkins, so that lines run past the edge of a tree.
type Back = Int where 1 <= it <= 5
type Choice = cross(Back, Back) | within(Back, Mark) | open(Back) | pollen_only(Back)
type Choices = List<Choice> where 4 <= it.size <= 16

fn family_of(choices: [Choice]) -> List<Record> {
  var records = List.filled(5, Record {})
  for choice in choices {
    n = records.size
    records.push(match choice {
      :cross(mother, pollinator) => Record { mother: n - mother, pollinator: n - pollinator }
      :within(parent, mark) => Record { mother: n - parent, pollinator: n - parent, mark }
      :open(mother) => Record { mother: n - mother }
      :pollen_only(pollinator) => Record { pollinator: n - pollinator }
    })
  }

  records
}

test "every figure agrees with the rules, followed one step at a time" (choices: Choices) {
  set_time_limit(2m)
  records = family_of(choices)
  for other in 0..records.size { check_cross(records, records.size - 1, other) }
}

test "the longest line that two trees can draw is still worked out exactly" {
  // Each pumpkin's mother is the one before it. These pollinators bring all seven into one tree.
  var records: List<Record> = [Record {}]
  for n in 1..=14 {
    back: Int? = match n % 7 {
      0 => 4
      3 => 2
      6 => 2
      else => none
    }

    records.push(Record { mother: n - 1, pollinator: back.map(steps => n - steps) })
  }

  expect as_drawn(records, 14, 7) == records
  check_cross(records, 14, 7)
}

test "a pumpkin has no figure of its own if either parent is unknown" {
  child = each(Record {}, Record { mother: 0 }, Record { pollinator: 0 })
  expect of_pumpkin(saved([Record {}]), details_of(child)) is none
}
