// A pumpkin as lists and trees show it.
import fields
import ./account
import ./details { Color, Details, Mark, Pounds }
import ./state { Pumpkin, State }

// `cross` names its parents as growers do, with the mother first.
pub data Summary {
  key id: Text,
  name: Text,
  weight: Pounds,
  year: Int,
  color: Color,
  grower: Text,
  cross: Text,
  mark: Mark?,
}

pub Summary is fields.Fields

pub fn summarize(db: State, id: Str, pumpkin: Pumpkin) -> Summary {
  details = pumpkin.details
  Summary {
    id,
    name: details.name(),
    weight: details.weight,
    year: details.year,
    color: details.color,
    grower: match pumpkin.keeper {
      :grower(grower_id) => account.name_of(db, grower_id)
      :recorder(_) => "{details.grower_name} (not a member)"
    },
    cross: cross(db, details),
    mark: details.mark(),
  }
}

// Every member may see every pumpkin, so this needn't know who is asking.
pub fn find(db: State, id: Text?) -> Summary? {
  claim result?.id
    == if id is some(known) and db.pumpkins.row(known) is not none { id } else { none }

  known = try id
  summarize(db, known, try db.pumpkins.get(known))
}

pub fn find_all(db: State, ids: [Text]) -> List<Summary> { ids.filter_map(id => find(db, id)) }

pub fn of_tree(db: State, tree: [Text?]) -> List<Summary?> { tree.map(id => find(db, id)) }

pub fn newest_first(db: State, rows: [(Text, Pumpkin)]) -> List<Summary> {
  rows
    .map(((id, pumpkin)) => summarize(db, id, pumpkin))
    .sorted_by(it => (-it.year, -it.weight.units))
}

fn cross(db: State, details: Details) -> Text {
  if details.mother is none and details.pollinator is none { return "Parents unknown" }
  pollen: Text = match details.mark() {
    some(:selfed) => "self"
    some(:sibbed) => "sib"
    none => parent_name(db, details.pollinator)
  }

  "{parent_name(db, details.mother)} × {pollen}"
}

fn parent_name(db: State, parent: Text?) -> Text {
  id = parent else return "unknown"
  db.pumpkins.get(id)?.details.name() else panic("a parent is never deleted")
}
