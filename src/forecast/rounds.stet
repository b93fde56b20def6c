// When both fits stop.
import ../totals { Totals }

// Old batches and hot halls overlap, so each part of the model is fitted in turn with the others
// held still, at least this many times over.
pub const fitting_rounds = 30

// Where halls share few drives of any batch, each round moves their factors only a little of the
// way. So the fit goes on while a round still changes some hall's failures by this many.
pub const settled_move = 0.1

// A fleet gets as many more rounds as fit in some hundredths of a second. In the fast fit, a hall
// costs as much as about 50 placements.
pub fn most_rounds(totals: Totals) -> Int {
  cost = totals.batches.sum(batch => batch.placements.size) + 50 * totals.halls.size
  (10_000_000 / cost).clamp(fitting_rounds, 1000)
}
