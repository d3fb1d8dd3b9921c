// With the claim on `survivable_fate`, this is what makes every seed survivable.
test "a seed whose every fate is hopeless gets the fate of last resort, which can be survived" {
  expect survivable_fate(7, attempts: 0) == fate_of_last_resort
  expect deputy_survives(fate_of_last_resort)
}

test "different seeds get different fates" {
  expect Set.of([survivable_fate(1), survivable_fate(2), fate_of_last_resort]).size == 3
}

test "a Keeper who does nothing loses" {
  for fate in 0..20 {
    var reign = Reign(u64(fate))
    while not reign.is_over() { _ = reign.pass_season() }
    expect reign.outcome is :fell(_)
  }
}

test "the deputy leaves a clean page alone" { expect advice(Reign(1)) is none }
