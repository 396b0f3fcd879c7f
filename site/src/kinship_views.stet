// How closeness is shown: in words, and as a count that darkens as it grows.
import ../../src/kinship { Relation }

pub table relation_name(relation: Relation) -> Str {
  :same              => "The same pumpkin"
  :parent            => "Its parent"
  :grandparent       => "Its grandparent"
  :great_grandparent => "Its great-grandparent"
  :offspring         => "Its offspring"
  :descendant        => "Its descendant"
  :sibling           => "Full sibling"
  :half_sibling      => "Half sibling"
  :aunt              => "Its aunt"
  :niece             => "Its niece"
  :cousin            => "Cousin"
  :distant           => "Distant relative"
  :unrelated         => "No known link"
}

table heat(shared_count: Int) -> Literal {
  0     => "cold"
  1..=2 => "mild"
  3..=5 => "warm"
  else  => "hot"
}

pub view SharedCount(count: Int) {
  <span
    class="shared-count {heat(count)}"
    title={count.with_noun("shared ancestor", "shared ancestors")}
  >
    {count}
  </span>
}
