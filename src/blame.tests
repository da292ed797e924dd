// What an account must never tell a manager. causes.tests repeats the rules that pick a cause, and
// so shares their mistakes. These tests take the cause that was picked, and ask what it really did.
import ./comparison { Comparison }
import ./helpers { spending_seasons }
import ./model { Model }

test "a short budget is blamed only on an origin that had cost the manager money" (seed: u64) {
  set_time_limit(120s)
  for season in spending_seasons(seed) {
    (compared, model) = (Comparison.of(season), Model.of(season))
    for difference in compared.differences {
      (id, short) = (difference.id, difference.won_under.other())
      if model.first_turn(short, id).refusal is not some(:over_budget(_)) { continue }

      blamed = compared.differences.filter(other => other.origin == difference.origin)
      expect blamed.sum(other => model.paid_by_turn(short, other.id, id))
        > blamed.sum(other => model.paid_by_turn(short.other(), other.id, id))
    }
  }
}
