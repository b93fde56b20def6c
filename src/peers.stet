// Sets a batch's service in each hall and band beside that of the other batches there.
part of verdicts

// Returns the placement's service in a band, as it's held against its batch, or none if it isn't.
fn counted(placement: Placement, band: Int, view: View) -> Tally? {
  require 0 <= band < placement.by_band.size

  served = pools.in_view(placement, band, view)
  match (view, Band.all[band]) {
    // A batch that's new, or was soon retired, has had its drives that were dead on arrival, but
    // not the calm days after.
    (:benefit_of_doubt, _) if band < bands.early_count => Tally {
      ..served,
      days: served.days + placement.grace_days[band],
    }

    // This band has no end, so a batch may be years older than its peers in it.
    (:benefit_of_doubt, :older) => none
    else => served
  }
}

// What all the batches but the one at `at` have in one hall and band.
spec fn of_peers(batches: [Batch], at: Int, hall: Int, band: Int, count: Count, view: View) -> Int {
  opaque
  if not (0 <= at < batches.size and 0 <= band < bands.count) { return 0 }
  batches_total(batches[..at], hall, band, count, view)
    + batches_total(batches[at + 1..], hall, band, count, view)
}

// Whether another batch has served in this placement's hall, at an age that this one did there.
spec fn is_compared(
  batches: [Batch],
  at: Int,
  placement: Placement,
  band: Int,
  view: View,
) -> Bool {
  0 <= band < bands.count
    and placement_total(placement, band, :days, view) > 0
    and of_peers(batches, at, placement.hall, band, :days, view) > 0
}

spec fn has_peers(batches: [Batch], at: Int) -> Bool {
  require 0 <= at < batches.size

  any placement in batches[at].placements {
    any band in 0..bands.count { is_compared(batches, at, placement, band, :as_served) }
  }
}

// A batch's own days or failures, wherever it has peers, in the first `band_count` bands.
spec fn compared(batches: [Batch], at: Int, count: Count, view: View, band_count: Int) -> Int {
  require 0 <= at < batches.size

  batches[at].placements.sum(
    placement => compared_in(batches, at, placement, count, view, band_count)
  )
}

spec fn compared_in(
  batches: [Batch],
  at: Int,
  placement: Placement,
  count: Count,
  view: View,
  band_count: Int,
) -> Int {
  range_list(0, band_count).sum(band => if is_compared(batches, at, placement, band, view) {
    placement_total(placement, band, count, view)
  } else {
    0
  })
}

// A Matchup, with no limit on its numbers.
spec data Pairing { own_days: Int, own_failures: Int, peer_days: Int, peer_failures: Int }

spec fn pairing_of(one: Matchup) -> Pairing {
  Pairing {
    own_days: one.own.days,
    own_failures: one.own.failures,
    peer_days: one.peers.days,
    peer_failures: one.peers.failures,
  }
}

// Sets a placement's service in one band beside that of the other batches, if both have any.
spec fn pairings_in(
  batches: [Batch],
  at: Int,
  placement: Placement,
  band: Int,
  view: View,
) -> [Pairing] {
  opaque
  if not is_compared(batches, at, placement, band, view)
      or (view is :benefit_of_doubt and band == Int(Band.older)) {
    return []
  }

  grace = if view is :benefit_of_doubt { placement.figure(:grace_days(Band.all[band])) } else { 0 }
  [
    Pairing {
      own_days: placement_total(placement, band, :days, view) + grace,
      own_failures: placement_total(placement, band, :failures, view),
      peer_days: of_peers(batches, at, placement.hall, band, :days, view),
      peer_failures: of_peers(batches, at, placement.hall, band, :failures, view),
    },
  ]
}

spec fn placement_pairings(
  batches: [Batch],
  at: Int,
  placement: Placement,
  view: View,
  band_count: Int,
) -> [Pairing] {
  range_list(0, band_count).flat_map(band => pairings_in(batches, at, placement, band, view))
}

spec fn are_matchups(matchups: [Matchup], batches: [Batch], at: Int, view: View) -> Bool {
  0 <= at < batches.size
    and matchups.map(one => pairing_of(one)) == batches[at].placements.flat_map(
      placement => placement_pairings(batches, at, placement, view, bands.count)
    )
}

// What's left of a hall's service, once a placement's is taken away, belongs to other batches.
proof fn rest_is_peers(
  batches: [Batch],
  at: Int,
  placement_at: Int,
  band: Int,
  count: Count,
  view: View,
) {
  require 0 <= at < batches.size,
    0 <= placement_at < batches[at].placements.size,
    0 <= band < bands.count

  spec placement = batches[at].placements[placement_at]
  claim batches_total(batches, placement.hall, band, count, view)
    == placement_total(placement, band, count, view)
      + of_peers(batches, at, placement.hall, band, count, view)
}

// The bands that a placement leaves out add nothing to its comparison.
proof fn nothing_past_oldest(
  batches: [Batch],
  at: Int,
  placement: Placement,
  view: View,
  band_count: Int,
) {
  require 0 <= band_count <= bands.count

  spec kept = min(placement.by_band.size, band_count)
  claim placement_pairings(batches, at, placement, view, band_count)
    == placement_pairings(batches, at, placement, view, kept)
  claim every count: Count {
    compared_in(batches, at, placement, count, view, band_count)
      == compared_in(batches, at, placement, count, view, kept)
  }

  if band_count > kept {
    nothing_past_oldest(batches, at, placement, view, band_count - 1)
    prove pairings_in(batches, at, placement, band_count - 1, view).is_empty()
  }
}

fn matchups_of(batches: [Batch], at: Size, pooled: [Tallies], view: View) -> List<Matchup> {
  require at < batches.size
  proved require is_pool_of(pooled, batches, view)
  spec band_count = if view is :as_served { bands.count } else { bands.count - 1 }
  claim are_matchups(result, batches, at, view)
  claim result.sum(one => one.own.failures) == compared(batches, at, :failures, view, band_count)
  claim if view is :as_served {
    result.sum(one => one.own.days) == compared(batches, at, :days, view, bands.count)
  }

  claim if view is :as_served { (result.size > 0) == has_peers(batches, at) }

  placements = batches[at].placements
  var matchups = List<Matchup>()
  matchups.reserve_exact(placements.size * bands.count)
  for done, placement in placements {
    invariant matchups.map(one => pairing_of(one))
      == placements[..done].flat_map(one => placement_pairings(batches, at, one, view, bands.count))
    invariant matchups.sum(one => one.own.failures)
      == placements[..done].sum(one => compared_in(batches, at, one, :failures, view, band_count))
    invariant if view is :as_served {
      matchups.sum(one => one.own.days)
        == placements[..done].sum(one => compared_in(batches, at, one, :days, view, bands.count))
    }

    invariant if view is :as_served {
      (matchups.size > 0) == any one in placements[..done] {
        any band in 0..bands.count { is_compared(batches, at, one, band, :as_served) }
      }
    }

    in_hall = pooled[placement.hall]
    spec earlier = matchups
    for band in 0..placement.by_band.size {
      invariant matchups.map(one => pairing_of(one))
        == earlier.map(one => pairing_of(one))
          + placement_pairings(batches, at, placement, view, band)
      invariant matchups.sum(one => one.own.failures)
        == earlier.sum(one => one.own.failures)
          + compared_in(batches, at, placement, :failures, view, min(band, band_count))
      invariant if view is :as_served {
        matchups.sum(one => one.own.days)
          == earlier.sum(one => one.own.days)
            + compared_in(batches, at, placement, :days, view, band)
      }

      invariant if view is :as_served {
        (matchups.size > 0)
          == (earlier.size > 0
            or any b in 0..band { is_compared(batches, at, placement, b, :as_served) })
      }

      proof rest_is_peers(batches, at, done, band, :days, view)
      proof rest_is_peers(batches, at, done, band, :failures, view)
      (all, served) = (in_hall[band], pools.in_view(placement, band, view))
      peers = Tally { days: all.days - served.days, failures: all.failures - served.failures }
      prove peers.days == of_peers(batches, at, placement.hall, band, :days, view)
          and peers.failures == of_peers(batches, at, placement.hall, band, :failures, view) by {
        prove count_in(all, :days) == all.days and count_in(all, :failures) == all.failures
      }

      prove placement_pairings(batches, at, placement, view, band + 1)
        == placement_pairings(batches, at, placement, view, band)
          + pairings_in(batches, at, placement, band, view)
      if served.days > 0 and peers.days > 0 and counted(placement, band, view) is some(own) {
        matchups.push(Matchup { own, peers })
      }
    }

    proof nothing_past_oldest(batches, at, placement, view, bands.count)
    proof nothing_past_oldest(batches, at, placement, view, band_count)
  }

  matchups
}
