// What the scripts in this folder share. A check that fails is logged, and the rest still run.
import densest { Problem }
import tasks

pub data Mistake { description: Text }

Mistake is Shown {
  fn text(self) -> Text { @description }
}

pub fn confirm(is_right: Bool, subject: Str) {
  if not is_right { fail Mistake { description: "{subject} is wrong" } }
}

pub type Checks { has_failed: Bool }

pub fn Checks.new() -> Checks { Checks { has_failed: false } }

pub fn Checks.run<E: Shown>(edit self, name: Str, check: fn() fails E) {
  check() catch failure {
    Log.line("{name}: {failure}")
    @has_failed = true
  }
}

// The limit is on processor time, so a busy machine doesn't use it up.
pub fn Checks.run_within(
  edit self,
  limit: Duration,
  name: Str,
  check: concurrent fn() fails Mistake | Problem,
) {
  @run(name, () => tasks.isolated(limits: tasks.Limits { cpu: :total(limit) }, () => check()))
}

pub fn Checks.exit_code(self) -> u8 {
  if @has_failed { 1 } else { 0 }
}
