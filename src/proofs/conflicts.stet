part of conflicts

// With no limit out of reach and no clash, the lowest height that the floors allow meets them all.
proof fn empty_if_one_fits(found: [Conflict], notches: Notches, reach: Reach) {
  require every conflict in found { is_real(conflict, notches, reach.target, reach.tally) }
  require every limit: Limit {
    if reach.furthest(limit, notches) is none { blames(found, limit) }
  }

  require every lower: Limit {
    every higher: Limit {
      if clashes(lower, higher, notches, reach) { blames_both(found, lower, higher) }
    }
  }

  claim found.is_empty()
    == any height: Height { search.fits(notches, reach.target, reach.tally, height) }

  if found.is_empty() {
    spec access =
      max(reach.furthest(:min_work, notches) else 0, reach.furthest(:max_wait, notches) else 0)
    spec low = max(reach.furthest(:max_submerged, notches) else 0, access)
    prove search.fits(notches, reach.target, reach.tally, low)
  } else {
    prove is_real(found[0], notches, reach.target, reach.tally)
  }
}
