import sim
import system { FakeLog }

with Log = FakeLog.new()

test "a mistake or a refusal fails the script, even if a later check passes" {
  is_mistake = each(true, false)
  var checks = Checks()
  checks.run("right", () => confirm(true, "the answer"))
  expect checks.exit_code() == 0

  checks.run_within(10s, "wrong", () => {
    confirm(not is_mistake, "the answer")
    _ = densest.find(0, [])
  })

  checks.run("right", () => confirm(true, "the answer"))
  expect checks.exit_code() == 1
}

test "a check that's over its limit fails the script" {
  sim.allow_panics(1)
  var checks = Checks()
  checks.run_within(50ms, "endless", () => {
    var is_even = true
    loop { is_even = not is_even }
  })

  expect checks.exit_code() == 1
}
