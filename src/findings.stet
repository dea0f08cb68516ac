// Finds the associations that may pass. It goes by ids, so an item's size costs nothing here.

import ./evidence { Evidence, Rate, Thresholds }
import ./groups { Group }
import ./ids { Id }
import ./lossy { LossyCounts }
import ./shares

// The given items are `a` and `b`, which are the same if there's only one.
pub data Link { a: Id, b: Id, companion: Id }

pub data Finding { link: Link, evidence: Evidence }

// Returns the associations that pass at their most favorable ends, highest lower end of lift first.
pub fn find(counts: LossyCounts<Group>, baskets: Int, thresholds: Thresholds) -> List<Finding> {
  require baskets > 0

  var findings = List<Finding>()
  for link in links_above(counts, shares.part_of(baskets, thresholds.share)) {
    evidence = link.evidence(counts, baskets)
    if evidence.passes(thresholds, :upper) { findings.push(Finding { link, evidence }) }
  }

  findings.sort_with((x, y) => x.evidence.lift(:lower).is_above(y.evidence.lift(:lower)))
  findings
}

// The associations of the survivors that may have appeared more than `threshold` times.
fn links_above(counts: LossyCounts<Group>, threshold: Int) -> List<Link> {
  var links = List<Link>()
  for group, count in counts.survivors {
    if count.at_most() <= threshold { continue }
    match group {
      :single(_) => {}
      :pair(a, b) => {
        links.push(Link { a, b: a, companion: b })
        links.push(Link { a: b, b, companion: a })
      }
      :triple(a, b, c) => {
        links.push(Link { a, b, companion: c })
        links.push(Link { a, b: c, companion: b })
        links.push(Link { a: b, b: c, companion: a })
      }
    }
  }

  links
}

fn Link.evidence(self, counts: LossyCounts<Group>, baskets: Int) -> Evidence {
  reliability = reliability_of(counts, @a, @b, @companion)
  Evidence {
    frequency: Rate { count: reliability.count, out_of: baskets },
    reliability,
    chance: Rate { count: counts.count(:single(@companion)), out_of: baskets },
    alone: if @a == @b {
      none
    } else {
      (reliability_of(counts, @a, @a, @companion), reliability_of(counts, @b, @b, @companion))
    },
  }
}

fn reliability_of(counts: LossyCounts<Group>, a: Id, b: Id, companion: Id) -> Rate {
  Rate {
    count: counts.count(Group.of(a, b, companion)),
    out_of: counts.count(Group.of(a, b, b)).at_most(),
  }
}
