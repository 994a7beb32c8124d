import cpustat { FakeGroup }
import system { Disk, FakeDisk, Fs }
import unix { FileControl, FileInfo }
import server/scenarios { run_command, start_command, wait, write_file }
import ../tests/helpers/events { Event, Small, happen }

fn build_status(edit tracker: Tracker) -> Text { status(edit tracker, "/sys/fs/cgroup/build") }

test "a starved build raises an alert, and its replacement doesn't" with cpustat {
  var group = FakeGroup.create("/sys/fs/cgroup/build"), tracker = Tracker.new()
  expect build_status(edit tracker) == "0.50 processors, new baseline (first)"

  group.run(periods: 10, throttled_periods: 9, throttled_time: 450ms)
  expect build_status(edit tracker)
    == "0.50 processors, throttled in 9 of 10 periods, for 450ms ALERT"

  group.delete()
  expect build_status(edit tracker) == "the group doesn't exist"

  group.recreate()
  group.set_limit(cpustat.Limit { quota: :unlimited, period: 100ms })
  expect build_status(edit tracker) == "unlimited, new baseline (recreated)"
  expect build_status(edit tracker) == "unlimited, throttled in 0 of 0 periods, for 0s"
}

test "a tree's worst groups are printed, with what holds them back" with cpustat {
  var ci = FakeGroup.create("/jobs/ci"), watcher = Watcher.new()
  _ = FakeGroup.create("/jobs/ci/a", cpustat.Limit { quota: :unlimited, period: 100ms })
  expect tree_status(edit watcher, "/jobs", most: 0) == ["/jobs: 0 of 3 groups"]

  ci.run(periods: 10, throttled_periods: 9, throttled_time: 450ms)
  starved = "throttled in 9 of 10 periods, for 450ms ALERT"
  quota = "effective quota 0.50 from ci"
  expect tree_status(edit watcher, "/jobs", most: 2) == [
    "/jobs: 2 of 3 groups",
    "  ci: 0.50 processors, {starved}; {quota}",
    "  ci/a: unlimited, throttled in 0 of 0 periods, for 0s; {quota}; under ci, {starved}",
  ]
}

test "a tree that can't be listed says that groups may be missing" with cpustat {
  _ = FakeGroup.create("/jobs")
  Fs.denied.push("/jobs")
  var watcher = Watcher.new()
  denied = `".": access is denied`
  expect tree_status(edit watcher, "/jobs", most: 5) == [
    "/jobs: 1 of 1 group",
    "  .: {denied}; effective quota unknown; groups may be missing: {denied}",
  ]
}

test "a group's name is printed on one line" with cpustat {
  _ = FakeGroup.create("/jobs/a\nb", cpustat.Limit { quota: :unlimited, period: 100ms })
  var watcher = Watcher.new()
  expect tree_status(edit watcher, "/jobs", most: 1)[1]
    == `  a\x0ab: unlimited, new baseline (first); effective quota unlimited`
}

test "with a window, nothing above a group raises an alert on its line" with cpustat {
  var ci = FakeGroup.create("/jobs/ci"), watcher = Watcher.new(window: 1)
  _ = FakeGroup.create("/jobs/ci/a")
  _ = tree_status(edit watcher, "/jobs", most: 2, window: 1)

  ci.run(periods: 10, throttled_periods: 9, throttled_time: 450ms)
  starved = "throttled in 9 of 10 periods, for 450ms"
  idle = "throttled in 0 of 0 periods, for 0s"
  quota = "effective quota 0.50 from"
  expect tree_status(edit watcher, "/jobs", most: 2, window: 1)[1..] == [
    "  ci: 0.50 processors, {starved}; over 1 poll, {starved} ALERT; {quota} ci",
    "  ci/a: 0.50 processors, {idle}; over 1 poll, {idle}; {quota} ci/a; under ci, {starved}",
  ]
}

// A group's periods, throttled periods and seconds throttled.
type Counts = (Int, Int, Int)

fn write_group(folder: Str, counts: Counts = (0, 0, 0), quota: Str = "max") {
  write_file("{folder}/cpu.max", "{quota} 100000\n")
  periods = "nr_periods {counts.0}\nnr_throttled {counts.1}\n"
  write_file("{folder}/cpu.stat", "{periods}throttled_usec {counts.2 * 1_000_000}\n")
}

test "each folder is polled in turn, and one that's missing doesn't stop the rest" with scenarios {
  scenarios.run(main, autostart: false, () => {
    write_group("a", quota: "50000")
    write_group("b")
    agent = start_command("--polls 2 a missing b")
    wait(500ms)
    write_group("a", (4, 1, 1), quota: "50000")
    write_group("b", (5, 1, 1))
    expect agent.wait_for_exit(2s) == 0
    expect agent.stdout() == """
      a: 0.50 processors, new baseline (first)
      missing: the group doesn't exist
      b: unlimited, new baseline (first)
      a: 0.50 processors, throttled in 1 of 4 periods, for 1s ALERT
      missing: the group doesn't exist
      b: unlimited, throttled in 1 of 5 periods, for 1s

      """
  })
}

// Runs the agent on the group g, and calls `between` after each of its polls but the last.
fn run_agent(options: Str, polls: Int, between: fn(Int)) -> List<Text> {
  write_group("g")
  agent = start_command("--polls {polls} {options} g")
  wait(500ms)
  for poll in 0..polls - 1 {
    between(poll)
    wait(1s)
  }

  expect agent.wait_for_exit(1s) == 0
  agent.stdout().lines().map(line => Text(line))
}

// Runs the agent on a group, which adds these counts between its polls.
fn printed_lines(options: Str, runs: [Counts]) -> List<Text> {
  run_agent(options, polls: runs.size + 1, poll => {
    past = runs[..poll + 1]
    write_group("g", (past.sum(run => run.0), past.sum(run => run.1), past.sum(run => run.2)))
  })
}

const burst: List<Counts> = [(10, 9, 1), (10, 0, 0), (10, 3, 1)]

test "with --window, only a long delta that fills it raises an alert" with scenarios {
  scenarios.run(main, autostart: false, () => {
    start = "unlimited, throttled in"
    reports: List<Text> = [
      "unlimited, new baseline (first)",
      "{start} 9 of 10 periods, for 1s; over 1 poll, throttled in 9 of 10 periods, for 1s",
      "{start} 0 of 10 periods, for 0s; over 2 polls, throttled in 9 of 20 periods, for 1s ALERT",
      "{start} 3 of 10 periods, for 1s; over 2 polls, throttled in 3 of 20 periods, for 1s",
    ]

    expect printed_lines("--window 2", burst) == reports.map(report => "g: {report}")
    expect printed_lines("--window 2 --tree", burst)
      == reports.flat_map(report => ["g: 1 of 1 group", "  .: {report}; effective quota unlimited"])
  })
}

test "without --window, each poll's own delta raises the alert" with scenarios {
  scenarios.run(main, autostart: false, () => {
    expect printed_lines("", burst) == [
      "g: unlimited, new baseline (first)",
      "g: unlimited, throttled in 9 of 10 periods, for 1s ALERT",
      "g: unlimited, throttled in 0 of 10 periods, for 0s",
      "g: unlimited, throttled in 3 of 10 periods, for 1s ALERT",
    ]
  })
}

test "a long delta raises an alert from a ratio of exactly 0.25" with scenarios {
  scenarios.run(main, autostart: false, () => {
    lines = printed_lines("--window 2", [(500, 250, 1), (500, 0, 0), (500, 249, 1)])
    expect lines.map(line => line.contains("ALERT")) == [false, false, true, false]
  })
}

test "a window is from 1 to 1,000 polls" with scenarios {
  scenarios.run(main, autostart: false, () => {
    for window in [1, 1000] { expect run_command("--window {window} g").exit_code == 0 }
    for window in [0, 1001] {
      refused = run_command("--window {window} g")
      expect refused.exit_code == 2 and refused.stdout == "" and refused.stderr.contains("--window")
    }
  })
}

// Returns each heading, and just the name from each other line.
fn outline(lines: [Text]) -> List<Text> {
  lines.map(line => Text(line.strip_prefix("  ")?.cut(':').0 else line))
}

test "a group that's quiet now is printed if its long delta raises an alert" with scenarios {
  scenarios.run(main, autostart: false, () => {
    for name in ["a", "b", "build"] { write_group("g/{name}") }
    lines = run_agent("--tree --window 2 --entries 2", polls: 3, poll => {
      write_group("g/build", if poll == 0 { (10, 10, 1) } else { (20, 10, 1) })
    })

    expect outline(lines[..3]) == ["g: 2 of 4 groups", ".", "a"]
    expect outline(lines[3..6]) == ["g: 2 of 4 groups", "build", "."]
    expect outline(lines[6..]) == ["g: 3 of 4 groups", ".", "a", "build"]
    expect lines[9].contains("over 2 polls, throttled in 10 of 20 periods, for 1s ALERT")
  })
}

test "only a group's own alert or warning is printed past --entries" with scenarios {
  scenarios.run(main, autostart: false, () => {
    odd = ".j.0123456789abcdef.saving~"
    for name in ["ci", "ci/a", "db", odd] { write_group("g/{name}") }
    lines = run_agent("--tree --entries 1", polls: 2, _ => {
      write_group("g/ci", (10, 9, 1))
      write_group("g/db", (10, 5, 1))
    })

    expect outline(lines[..3]) == ["g: 2 of 5 groups", ".", odd]
    expect outline(lines[3..]) == ["g: 3 of 5 groups", "ci", "db", odd]
    for at in [2, 6] { expect lines[at].contains("groups may be missing") }
  })
}

// Each comes after those above it. One's name looks like an alert, and isn't one.
table Job | path: Str {
  top     | "/jobs"
  decoy   | "/jobs/ALERT"
  ci      | "/jobs/ci"
  build   | "/jobs/ci/build"
  db      | "/jobs/db"
}

// This goes by what the line says. A group's own report is between its name and its quota.
fn has_own_warning(line: Str) -> Bool {
  report = line.cut_text("; effective quota").0.cut(':').1 else panic("a line begins with a name")
  report.contains("ALERT") or line.contains("groups may be missing")
}

type Round = List<(Job, Event)> where it.size <= 8
type Rounds = List<Round> where it.size <= 8
type SmallWindow = Int where 1 <= it <= 3

test "--entries cuts off no group's own alert or warning, and lets nothing else past" (
  rounds: Rounds,
  most: Small,
  window: SmallWindow?,
) with Fs, Disk, FileInfo, FileControl = FakeDisk.new() {
  set_time_limit(120s)
  var groups = List<FakeGroup>()
  for job in Job.all { groups.push(FakeGroup.create(job.path)) }
  var watcher = Watcher.new(window else 1), uncut = Watcher.new(window else 1)
  for round in [List<(Job, Event)>()] + rounds {
    for (job, event) in round { happen(edit groups[Int(job)], event) }
    all = tree_status(edit uncut, "/jobs", Job.all.size, window)[1..]
    wanted = all.first_items(most) + all[min(most, all.size)..].filter(has_own_warning)
    heading = "/jobs: {wanted.size} of {all.size.with_noun("group", "groups")}"
    expect tree_status(edit watcher, "/jobs", most, window) == [heading] + wanted
  }
}
