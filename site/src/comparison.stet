// Two family trees, one above the other, with the ancestors that they share marked in both.
import ../../share/figures { percent }
import ../../src/crosses { Comparison }
import ../../src/summary { Summary }
import ./family_tree { FamilyTree }
import ./seed_packet { SeedPacket }

pub view ComparisonCard(mate: Summary, mate_tree: [Summary?], comparison: Comparison) {
  live pumpkin = comparison.pumpkin
  live shared_count = comparison.kinship.shared_count
  live has_gap = mate_tree.any(it => it is none) or comparison.tree.any(it => it is none)

  <article class="card stack comparison" id="trees">
    <hgroup>
      <h2>"{mate.name} × {@pumpkin.name}"</h2>
      if @shared_count == 0 {
        <p>"No shared ancestors are on record within three generations."</p>
      } else {
        <p>
          <strong>{@shared_count.with_noun("shared ancestor", "shared ancestors")}</strong>
          ". Each has a letter, and counts once however often it appears."
        </p>
      }
      <p>
        <strong class="cross-figure">
          "Inbreeding: {if @has_gap { "at least " } else { "" }}{percent(comparison.inbreeding)}"
        </strong>
        ". That's the chance that a seed of this cross gets the same gene from both sides."
        if @has_gap { " Unknown ancestors could only make it higher." }
      </p>
    </hgroup>
    <SeedPacket pumpkin={@pumpkin} packet={comparison.packet}/>
    <TreeCaption title="Your pick" tree={mate_tree}/>
    <FamilyTree class="mate-tree" tree={mate_tree} shared={comparison.shared}/>
    <TreeCaption title="The offered seed" tree={comparison.tree}/>
    <FamilyTree class="offered-tree" tree={comparison.tree} shared={comparison.shared}/>
  </article>
}

// A low count means little if most of a tree is missing, so this says how much of it is known.
view TreeCaption(title: Str, tree: [Summary?]) {
  live ancestors = tree[1..]

  <div class="row tree-caption">
    <h3>{title}</h3>
    <small class="muted end">
      "{@ancestors.count(it => it is not none)} of {@ancestors.size} places known"
    </small>
  </div>
}
