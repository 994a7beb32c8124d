import cpustat { FakeGroup }
import system { Fs }
import server/scenarios { run_command, start_command, wait, write_file }

fn build_status(edit tracker: Tracker) -> Text { status(edit tracker, "/sys/fs/cgroup/build") }

test "a starved build raises an alert, and its replacement doesn't" with cpustat {
  var group = FakeGroup.create("/sys/fs/cgroup/build"), tracker = Tracker.new()
  expect build_status(edit tracker) == "0.50 processors, new baseline (first)"

  group.run(periods: 10, throttled_periods: 9, throttled_time: 450ms)
  expect build_status(edit tracker)
    == "0.50 processors, throttled in 9 of 10 periods, for 450ms ALERT"

  group.delete()
  expect build_status(edit tracker) == "the group doesn't exist"

  group.recreate()
  group.set_limit(cpustat.Limit { quota: :unlimited, period: 100ms })
  expect build_status(edit tracker) == "unlimited, new baseline (recreated)"
  expect build_status(edit tracker) == "unlimited, throttled in 0 of 0 periods, for 0s"
}

test "a tree's worst groups are printed, with what holds them back" with cpustat {
  var ci = FakeGroup.create("/jobs/ci"), watcher = Watcher.new()
  _ = FakeGroup.create("/jobs/ci/a", cpustat.Limit { quota: :unlimited, period: 100ms })
  expect tree_status(edit watcher, "/jobs", most: 0) == ["/jobs: 0 of 3 groups"]

  ci.run(periods: 10, throttled_periods: 9, throttled_time: 450ms)
  starved = "throttled in 9 of 10 periods, for 450ms ALERT"
  quota = "effective quota 0.50 from ci"
  expect tree_status(edit watcher, "/jobs", most: 2) == [
    "/jobs: 2 of 3 groups",
    "  ci: 0.50 processors, {starved}; {quota}",
    "  ci/a: unlimited, throttled in 0 of 0 periods, for 0s; {quota}; under ci, {starved}",
  ]
}

test "a tree that can't be listed says that groups may be missing" with cpustat {
  _ = FakeGroup.create("/jobs")
  Fs.denied.push("/jobs")
  var watcher = Watcher.new()
  denied = `".": access is denied`
  expect tree_status(edit watcher, "/jobs", most: 5) == [
    "/jobs: 1 of 1 group",
    "  .: {denied}; effective quota unknown; groups may be missing: {denied}",
  ]
}

test "a group's name is printed on one line" with cpustat {
  _ = FakeGroup.create("/jobs/a\nb", cpustat.Limit { quota: :unlimited, period: 100ms })
  var watcher = Watcher.new()
  expect tree_status(edit watcher, "/jobs", most: 1)[1]
    == `  a\x0ab: unlimited, new baseline (first); effective quota unlimited`
}

test "with a window, nothing above a group raises an alert on its line" with cpustat {
  var ci = FakeGroup.create("/jobs/ci"), watcher = Watcher.new(window: 1)
  _ = FakeGroup.create("/jobs/ci/a")
  _ = tree_status(edit watcher, "/jobs", most: 2, window: 1)

  ci.run(periods: 10, throttled_periods: 9, throttled_time: 450ms)
  starved = "throttled in 9 of 10 periods, for 450ms"
  idle = "throttled in 0 of 0 periods, for 0s"
  quota = "effective quota 0.50 from"
  expect tree_status(edit watcher, "/jobs", most: 2, window: 1)[1..] == [
    "  ci: 0.50 processors, {starved}; over 1 poll, {starved} ALERT; {quota} ci",
    "  ci/a: 0.50 processors, {idle}; over 1 poll, {idle}; {quota} ci/a; under ci, {starved}",
  ]
}

// Runs the agent on a group, which adds periods, throttled periods and seconds between its polls.
fn printed_lines(options: Str, runs: [(Int, Int, Int)]) -> List<Text> {
  var periods = 0, throttled = 0, seconds = 0
  write_file("g/cpu.max", "max 100000\n")
  write_file("g/cpu.stat", "nr_periods 0\nnr_throttled 0\nthrottled_usec 0\n")
  agent = start_command("--polls {runs.size + 1} {options} g")
  wait(500ms)
  for run in runs {
    periods += run.0
    throttled += run.1
    seconds += run.2
    counts = "nr_periods {periods}\nnr_throttled {throttled}\n"
    write_file("g/cpu.stat", "{counts}throttled_usec {seconds * 1_000_000}\n")
    wait(1s)
  }

  expect agent.wait_for_exit(1s) == 0
  agent.stdout().lines().map(line => Text(line))
}

const burst: List<(Int, Int, Int)> = [(10, 9, 1), (10, 0, 0), (10, 3, 1)]

test "with --window, only a long delta that fills it raises an alert" with scenarios {
  scenarios.run(main, autostart: false, () => {
    start = "unlimited, throttled in"
    reports: List<Text> = [
      "unlimited, new baseline (first)",
      "{start} 9 of 10 periods, for 1s; over 1 poll, throttled in 9 of 10 periods, for 1s",
      "{start} 0 of 10 periods, for 0s; over 2 polls, throttled in 9 of 20 periods, for 1s ALERT",
      "{start} 3 of 10 periods, for 1s; over 2 polls, throttled in 3 of 20 periods, for 1s",
    ]

    expect printed_lines("--window 2", burst) == reports.map(report => "g: {report}")
    expect printed_lines("--window 2 --tree", burst)
      == reports.flat_map(report => ["g: 1 of 1 group", "  .: {report}; effective quota unlimited"])
  })
}

test "without --window, each poll's own delta raises the alert" with scenarios {
  scenarios.run(main, autostart: false, () => {
    expect printed_lines("", burst) == [
      "g: unlimited, new baseline (first)",
      "g: unlimited, throttled in 9 of 10 periods, for 1s ALERT",
      "g: unlimited, throttled in 0 of 10 periods, for 0s",
      "g: unlimited, throttled in 3 of 10 periods, for 1s ALERT",
    ]
  })
}

test "a long delta raises an alert from a ratio of exactly 0.25" with scenarios {
  scenarios.run(main, autostart: false, () => {
    lines = printed_lines("--window 2", [(500, 250, 1), (500, 0, 0), (500, 249, 1)])
    expect lines.map(line => line.contains("ALERT")) == [false, false, true, false]
  })
}

test "a window is from 1 to 1,000 polls" with scenarios {
  scenarios.run(main, autostart: false, () => {
    for window in [1, 1000] { expect run_command("--window {window} g").exit_code == 0 }
    for window in [0, 1001] {
      refused = run_command("--window {window} g")
      expect refused.exit_code == 2 and refused.stdout == "" and refused.stderr.contains("--window")
    }
  })
}
