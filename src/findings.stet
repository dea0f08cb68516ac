// Finds the associations that may pass. It goes by ids, so an item's size costs nothing here.

import ./evidence { Evidence, Rate, Thresholds }
import ./groups { Group, group_of }
import ./ids { Id }
import ./lossy { LossyCounts }
import ./shares

// The given items are `a` and `b`, which are the same if there's only one.
pub data Link { a: Id, b: Id, companion: Id }

// Whether the given ids are in order, the companion is neither, and their group has survived.
pub spec fn Link.is_held(self, counts: LossyCounts<Group>) -> Bool {
  @a <= @b
    and @companion != @a
    and @companion != @b
    and counts.survivors.has(group_of(@a, @b, @companion))
}

pub data Finding { link: Link, evidence: Evidence }

// Returns the associations that pass at their most favorable ends, highest lower end of lift first.
pub fn find(counts: LossyCounts<Group>, baskets: Int, thresholds: Thresholds) -> List<Finding> {
  require baskets > 0
  proved require groups.parts_outlast_groups(counts)

  claim every found in result { found.qualifies(counts, baskets, thresholds) }
  claim every link: Link {
    if link.is_held(counts) and link.evidence(counts, baskets).measures(:upper).passes(thresholds) {
      any found in result { found.link == link }
    }
  }

  claim result.all_distinct(found => found.link)
  claim every i in 1..result.size {
    result[i].evidence.measures(:lower)
      .lift()
      .is_at_most(result[i - 1].evidence.measures(:lower).lift())
  }

  links = links_above(counts, shares.part_of(baskets, thresholds.share))
  var findings = List<Finding>()
  for at, link in links {
    invariant every found in findings {
      found.qualifies(counts, baskets, thresholds) and links[..at].has(found.link)
    }

    invariant every done in links[..at] {
      if done.evidence(counts, baskets).measures(:upper).passes(thresholds) {
        any found in findings { found.link == done }
      }
    }

    evidence = link.evidence(counts, baskets)
    if evidence.passes(thresholds, :upper) { findings.push(Finding { link, evidence }) }
  }

  sort_by_lift(edit findings)
  findings
}

pub spec fn Finding.qualifies(
  self,
  counts: LossyCounts<Group>,
  baskets: Int,
  thresholds: Thresholds,
) -> Bool {
  @link.is_held(counts)
    and groups.parts_outlast_groups(counts)
    and baskets > 0
    and @link.has_evidence(@evidence, counts, baskets)
    and @evidence.measures(:upper).passes(thresholds)
}

// Whether each rate in the evidence is the one that the survivors give this link.
spec fn Link.has_evidence(
  self,
  evidence: Evidence,
  counts: LossyCounts<Group>,
  baskets: Int,
) -> Bool {
  Evidence { frequency, reliability, chance, alone } = evidence
  is_reliability(reliability, counts, @a, @b, @companion)
    and frequency.count == reliability.count
    and frequency.out_of == baskets
    and counts.survivors.get(:single(@companion)) == chance.count
    and chance.out_of == baskets
    and match alone {
      none => @a == @b
      some((of_a, of_b)) => @a != @b
        and is_reliability(of_a, counts, @a, @a, @companion)
        and is_reliability(of_b, counts, @b, @b, @companion)
    }
}

spec fn is_reliability(
  rate: Rate,
  counts: LossyCounts<Group>,
  a: Id,
  b: Id,
  companion: Id,
) -> Bool {
  counts.survivors.get(group_of(a, b, companion)) == rate.count
    and counts.survivors.get(group_of(a, b, b)) is some(given)
    and rate.out_of == given.upper_bound()
}

fn sort_by_lift(edit findings: List<Finding>) {
  claim is_permutation(findings, old findings)
  claim every i in 1..findings.size {
    findings[i].evidence.measures(:lower)
      .lift()
      .is_at_most(findings[i - 1].evidence.measures(:lower).lift())
  }

  findings.sort_with((x, y) => x.is_before(y))
}

fn Finding.is_before(self, other: Finding) -> Bool {
  claim result
    == not @evidence.measures(:lower).lift().is_at_most(other.evidence.measures(:lower).lift())

  @evidence.lift(:lower).is_above(other.evidence.lift(:lower))
}

// The associations of the survivors that may have appeared more than `threshold` times.
fn links_above(counts: LossyCounts<Group>, threshold: Int) -> List<Link> {
  proved require groups.parts_outlast_groups(counts)
  claim result.all_distinct(link => link)
  claim every link: Link {
    result.has(link)
      == (link.is_held(counts)
        and counts.count(Group.of(link.a, link.b, link.companion)).at_most() > threshold)
  }

  var links = List<Link>()
  for group, count in counts.survivors {
    invariant links.all_distinct(link => link)
    invariant every link: Link {
      theirs = Group.of(link.a, link.b, link.companion)
      links.has(link)
        == (link.is_held(counts)
          and counts.count(theirs).at_most() > threshold
          and not _rest.has(theirs))
    }

    if count.at_most() <= threshold { continue }
    match group {
      :single(_) => {}
      :pair(a, b) => {
        links.push(Link { a, b: a, companion: b })
        links.push(Link { a: b, b, companion: a })
      }
      :triple(a, b, c) => {
        links.push(Link { a, b, companion: c })
        links.push(Link { a, b: c, companion: b })
        links.push(Link { a: b, b: c, companion: a })
      }
    }
  }

  links
}

pub fn Link.evidence(self, counts: LossyCounts<Group>, baskets: Int) -> Evidence {
  proved require groups.parts_outlast_groups(counts) and @is_held(counts) and baskets > 0

  reliability = reliability_of(counts, @a, @b, @companion)
  Evidence {
    frequency: Rate { count: reliability.count, out_of: baskets },
    reliability,
    chance: Rate { count: counts.count(:single(@companion)), out_of: baskets },
    alone: if @a == @b {
      none
    } else {
      (reliability_of(counts, @a, @a, @companion), reliability_of(counts, @b, @b, @companion))
    },
  }
}

fn reliability_of(counts: LossyCounts<Group>, a: Id, b: Id, companion: Id) -> Rate {
  proved require counts.survivors.has(group_of(a, b, companion))
    and counts.survivors.has(group_of(a, b, b))

  Rate {
    count: counts.count(Group.of(a, b, companion)),
    out_of: counts.count(Group.of(a, b, b)).at_most(),
  }
}
