// Random clusters on bad networks. Rules 1 to 4 are checked after every step, and rules 5, 8 and 9
// once all is quiet.
import random
import ../checks { expect_at_rest, run_checked }
import ../clusters { Kind, random_world }
import ../samples { calm, random_faults, stormy }
import ../simulation { mend_network }

fn check_storm(kind: Kind, seed: u32) {
  var rng = random.new(seed)
  faults = if kind == :retrying and rng.chance(0.3) { calm } else { stormy(seed) }
  var world = random_world(kind, edit rng, faults)
  run_checked(edit world, kind.storm)
  expect_at_rest(world, is_retrying: kind == :retrying)
}

test "any cluster keeps the rules through a storm, and shrinks as far as it can" (seed: u32) {
  set_time_limit(120s)
  check_storm(:shrinking, seed)
}

test "a cluster that can grow keeps the rules through a storm, and no job is left waiting" (
  seed: u32,
) {
  set_time_limit(120s)
  check_storm(:growing, seed)
}

test "with retries, no job is left waiting for a silent machine, or running twice" (seed: u32) {
  set_time_limit(120s)
  check_storm(:retrying, seed)
}

fn check_recovery(kind: Kind, seed: u32) {
  var rng = random.new(seed)
  faults = random_faults(edit rng)
  var world = random_world(kind, edit rng, faults)
  run_checked(edit world, 1s * rng.below(kind.mended_by.seconds()))

  // Even the outages that were for good end here, so any job that was lost in one is missed.
  mend_network(edit world)
  run_checked(edit world, kind.recovered_by)
  expect_at_rest(world, is_retrying: kind == :retrying)
}

test "any cluster keeps the rules on any network, and recovers when it's mended" (seed: u32) {
  set_time_limit(120s)
  check_recovery(:shrinking, seed)
}

test "a cluster that can grow keeps the rules on any network, and recovers when it's mended" (
  seed: u32,
) {
  set_time_limit(120s)
  check_recovery(:growing, seed)
}

test "with retries, a cluster keeps the rules on any network, and recovers when it's mended" (
  seed: u32,
) {
  set_time_limit(120s)
  check_recovery(:retrying, seed)
}
