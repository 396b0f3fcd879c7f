// Data that tests in several files start from.
import server/scenarios { Checkpoint, TestClient, checkpoint }
import server/store
import ./details { Details }
import ./helpers { ask_for, grow, invited, joined, offer }
import ./state { Pumpkin, Pumpkins }

// `asked` has the requests' ids, oldest first, and `since` is just after those were made.
pub data Exchange {
  ann: TestClient,
  bo: TestClient,
  cy: TestClient,
  di_id: Text,
  p: Text,
  q: Text,
  asked: List<Text>,
  since: Checkpoint,
}

// Ann offers 20 seeds from P and 10 from Q. Bo asks for 3 from P, Cy for 5 from P, Di for 2 from Q
// and Bo for 1 from Q, until this many requests are waiting.
pub fn exchange_with(waiting: Int) -> Exchange {
  (ann, bo, cy, (di, di_id)) = (joined("ann"), joined("bo"), joined("cy"), invited("di"))
  p = offer(ann, "1500 P 2026", 20, most_each: 5)
  q = offer(ann, "1400 Q 2026", 10, most_each: 5)
  wishes = [(bo, p, 3), (cy, p, 5), (di, q, 2), (bo, q, 1)]
  asked = wishes[..waiting].map(((asker, id, wanted)) => ask_for(asker, id, wanted))
  Exchange { ann, bo, cy, di_id, p, q, asked, since: checkpoint() }
}

pub data Relatives { mate: Text, sibling: Text, stranger: Text }

// Against the mate, the sibling shares 500, 600 and 700. The cousin shares only 500, though that's
// in its tree four times, and the half sibling shares only 600. The stranger shares nothing.
pub fn grow_relatives(grower: TestClient) -> Relatives {
  (founder, pollen) = (grow(grower, "500 Founder 2022"), grow(grower, "600 Pollen 2022"))
  mother = grow(grower, "700 Mother 2023", founder)
  selfed = grow(grower, "800 Selfed 2023", founder, founder)
  _ = offer(grower, "1900 Cousin 2025", 4, selfed, selfed)
  _ = offer(grower, "1100 Half 2025", 5, pollen)
  Relatives {
    mate: grow(grower, "1000 Mate 2024", mother, pollen),
    stranger: offer(grower, "2000 Stranger 2025", 6),
    sibling: offer(grower, "1200 Sibling 2025", 2, pollen, mother),
  }
}

// For tests that need no server. Each row has a pumpkin's id, its mother's and its pollinator's.
pub fn pumpkin_table(rows: [(Text, Text?, Text?)]) -> Pumpkins {
  var pumpkins: Pumpkins = store.Table()
  for (id, mother, pollinator) in rows {
    details = Details { weight: 1000, grower_name: id, year: 2026, mother, pollinator }
    pumpkins.insert(id, Pumpkin { keeper: :grower("ann"), details })
  }

  pumpkins
}
