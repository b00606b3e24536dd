// Chores as chores.json holds them, for the tests that begin with some history.
import time
import server/scenarios { write_file }
import ./laptop { quiet, saved_file, set_load, start_daemon }

with scenarios

// Leaves these chores for the next daemon to find, on a quiet machine.
pub fn save_chores(entries: [Text]) {
  start_daemon().signal(:kill)  // This makes the private folder.
  write_chores(entries)
  set_load(quiet)
}

pub fn write_chores(entries: [Text]) {
  write_file(saved_file.display(), "\{ \"chores\": \{ {entries.join(", ")} } }")
}

// Returns a chore that has never succeeded, as chores.json holds it. Its command is
// its name, and `more` has any other fields.
pub fn saved_chore(
  name: Str,
  overdue: Duration,
  period: Duration = 24h,
  checks: Str = "",
  more: Str = "",
  grace: Duration = 0s,
  late_after: Duration? = none,
) -> Text {
  allowance = late_after.map(limit => "\"late_after\": {limit.seconds()},") else ""
  """
    "{name}": \{
      "definition": \{
        "command": "{name}", "period": {period.seconds()}, "grace": {grace.seconds()},
        {allowance} "checks": [{checks}]
      },
      {more}
      "added": "{ago(overdue)}"
    }
    """
}

// Returns a daily chore whose last run succeeded this long ago, as chores.json holds it.
pub fn succeeded(name: Str, age: Duration, checks: Str = "") -> Text {
  more = "\"last_start\": \"{ago(age)}\", \"last_success\": \"{ago(age)}\","
  saved_chore(name, 1000h, checks: checks, more: more)
}

// Returns a daily chore that's 5 days overdue and last failed this long ago, as it was saved before
// failures that were asked for were told apart.
pub fn failed_before(name: Str, age: Duration, count: Int = 1, more: Str = "") -> Text {
  failures = """
    "failures": \{ "count": {count}, "latest": \{ "at": "{ago(age)}", "ending": \{ "exited": 1 } } },
    """
  saved_chore(name, 24h * 5, more: failures + more)
}

pub fn ago(length: Duration) -> Text { time.format(Clock.now() - length) }
