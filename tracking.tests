import system { Disk, FakeDisk, Fs }

with Fs, Disk = FakeDisk.new()

fn write_group(periods: Int) {
  Fs.write_file("group/cpu.max", "50000 100000\n")
  Fs.write_file("group/cpu.stat", "nr_periods {periods}\nnr_throttled 0\nthrottled_usec 0\n")
}

fn Tracker.next_change(edit self) -> Change { @poll(grants.readable("group")).change }

// Returns a tracker whose baseline is a group that has run 100 periods.
fn started_tracker() -> Tracker {
  var tracker = Tracker.new()
  write_group(100)
  expect tracker.next_change() == :baseline(:first)
  tracker
}

test "each delta is since the poll before" {
  var tracker = started_tracker()
  write_group(130)
  expect tracker.next_change() is :delta(Delta { periods: 30, .. })
  write_group(135)
  expect tracker.next_change() is :delta(Delta { periods: 5, .. })
}

test "the snapshot after a reset is the baseline for the next delta" {
  var tracker = started_tracker()
  write_group(4)
  expect tracker.next_change() == :baseline(:counter_reset)
  write_group(10)
  expect tracker.next_change() is :delta(Delta { periods: 6, .. })
}

test "a group that was seen to be gone is new, even with its old inode and higher counters" {
  var tracker = started_tracker()
  Fs.stat_path.answer_next(:failed(:missing))
  expect tracker.next_change() fails :gone
  write_group(500)
  expect tracker.next_change() == :baseline(:recreated)
  expect tracker.next_change() is :delta(_)
}

test "a group whose controller was seen to be off has new counters, even if they're higher" {
  var tracker = started_tracker()
  Fs.write_file("group/cpu.stat", "usage_usec 7\n")
  expect tracker.next_change() fails :no_controller
  write_group(500)
  expect tracker.next_change() == :baseline(:counter_reset)
  expect tracker.next_change() is :delta(_)
}

test "a group that lost its controller and was then replaced is a new group" {
  var tracker = started_tracker()
  Fs.write_file("group/cpu.stat", "usage_usec 7\n")
  expect tracker.next_change() fails :no_controller
  write_group(each(4, 500))
  Fs.mount("group")  // This gives the folder a new identity.
  expect tracker.next_change() == :baseline(:recreated)
  expect tracker.next_change() is :delta(_)
}

test "a lost controller isn't forgotten because the folder then can't be looked at" {
  var tracker = started_tracker()
  Fs.write_file("group/cpu.stat", "usage_usec 7\n")
  stat = grants.readable("group").stat(".") else panic("the folder was just written")
  Fs.stat_path.answer_next(:ok(stat))
  Fs.stat_path.answer_next(:failed(:other))
  expect tracker.next_change() fails :no_controller
  write_group(500)
  expect tracker.next_change() == :baseline(:counter_reset)
}

test "a reset isn't forgotten because the poll that saw it then failed" {
  var tracker = started_tracker()
  write_group(4)
  Fs.denied.push("group/cpu.max")
  expect tracker.next_change() fails :unreadable(_)
  Fs.denied.clear()
  write_group(130)
  expect tracker.next_change() == :baseline(:counter_reset)
  expect tracker.next_change() is :delta(_)
}

type Failure = gone | no_controller | malformed | unreadable

// Has one poll fail in that way, and leaves the folder with its identity.
fn Tracker.fail_poll(edit self, failure: Failure) {
  write_group(100)
  match failure {
    :gone => {
      Fs.stat_path.answer_next(:failed(:missing))
      expect @next_change() fails :gone
    }
    :no_controller => {
      _ = Fs.files.swap_remove("group/cpu.stat")
      expect @next_change() fails :no_controller
    }
    :malformed => {
      Fs.write_file("group/cpu.max", "nonsense")
      expect @next_change() fails :malformed(_)
    }
    :unreadable => {
      Fs.stat_path.answer_next(:failed(:denied))
      expect @next_change() fails :unreadable(_)
    }
  }
}

test "after two failed polls, in either order, the larger break gives the reason" {
  var tracker = started_tracker()
  failures = [each(Failure.all), each(Failure.all)]
  for failure in failures { tracker.fail_poll(failure) }
  write_group(500)
  change = tracker.next_change()
  if failures.has(:gone) {
    expect change == :baseline(:recreated)
  } else if failures.has(:no_controller) {
    expect change == :baseline(:counter_reset)
  } else {
    expect change is :delta(Delta { periods: 400, .. })
  }

  expect tracker.next_change() is :delta(Delta { periods: 0, .. })
}

test "a poll that can't read the files keeps the baseline, so the next delta covers the gap" {
  var tracker = started_tracker()
  Fs.write_file("group/cpu.stat", "nonsense")
  expect tracker.next_change() fails :malformed(_)
  write_group(120)
  Fs.denied.push("group/cpu.stat")
  expect tracker.next_change() fails :unreadable(_)
  Fs.denied.clear()
  write_group(150)
  expect tracker.next_change() is :delta(Delta { periods: 50, .. })
}

test "a group that appears late starts with a first baseline" {
  var tracker = Tracker.new()
  expect tracker.next_change() fails :gone
  write_group(3)
  expect tracker.next_change() == :baseline(:first)
}

test "the first snapshot is the first, whatever failed before it" {
  var tracker = Tracker.new()
  tracker.fail_poll(each(Failure.all))
  write_group(3)
  expect tracker.next_change() == :baseline(:first)
}

// What happens to a group before a poll. `swap` goes back and forth between two inodes.
type Event = run | overthrottle | lose_period | lose_throttled_period | lose_time | swap

// What goes wrong in that poll, once it has read the counters.
type Trouble = nothing | denied_limit | bad_limit | failed_last_look

fn Tracker.poll_with(edit self, shown: Snapshot, trouble: Trouble) -> Change? {
  Counters { periods, throttled_periods, throttled_time } = shown.counters
  Fs.write_file("group/cpu.max", if trouble == :bad_limit { "nonsense" } else { "max 100000\n" })
  Fs.write_file(
    "group/cpu.stat",
    """
      nr_periods {periods}
      nr_throttled {throttled_periods}
      throttled_usec {throttled_time.micros()}
      """,
  )

  Fs.denied = if trouble == :denied_limit { ["group/cpu.max"] } else { [] }
  real = grants.readable("group").stat(".") else panic("the folder was just written")
  stat = io.Stat { ..real, device: shown.identity.device, inode: shown.identity.inode }
  Fs.stat_path.answer_next(:ok(stat))
  Fs.stat_path.answer_next(if trouble == :failed_last_look { :failed(:other) } else { :ok(stat) })
  change = @next_change() catch _ { return none }
  change
}

// The model goes by what happened to the group, where the tracker compares what it has read.
test "every break that a poll could see is reported, and no other, whichever polls fail" (
  steps: List<(Event, Trouble)>,
) {
  var shown = Snapshot {
    identity: Identity { device: 1, inode: 0 },
    limit: Limit { quota: :unlimited, period: 100ms },
    counters: Counters { periods: 1_000_000, throttled_periods: 1_000_000, throttled_time: 1h },
  }

  var tracker = Tracker.new(), events = List<Event>()
  expect tracker.poll_with(shown, :nothing) == :baseline(:first)
  for (event, trouble) in steps + [(:run, :nothing)] {
    events.push(event)
    match event {
      :run => {
        shown.counters.periods += 10
        shown.counters.throttled_periods += 5
        shown.counters.throttled_time += 1s
      }
      :overthrottle => {
        shown.counters.periods += 10
        shown.counters.throttled_periods += 11
      }
      :lose_period => shown.counters.periods -= 1
      :lose_throttled_period => shown.counters.throttled_periods -= 1
      :lose_time => shown.counters.throttled_time -= 1us
      :swap => shown.identity.inode = 1 - shown.identity.inode
    }

    change = tracker.poll_with(shown, trouble)
    if trouble != :nothing {
      expect change is none
      continue
    }

    if events.has(:swap) {
      expect change == :baseline(:recreated)
    } else if events.any(earlier => earlier is :lose_period | :lose_throttled_period | :lose_time) {
      expect change == :baseline(:counter_reset)
    } else if events.has(:overthrottle) {
      expect change == :baseline(:inconsistent)
    } else {
      expect change is some(:delta(delta)) and delta.periods == 10 * events.size
    }

    events.clear()
  }
}

test "a tracker keeps no more than its window, however long it runs" {
  window = each(1, 2, 7)
  var tracker = Tracker.new(window)
  for polls in 1..=30 {
    write_group(polls)
    _ = tracker.next_change()
    expect tracker.history.counters.size == min(polls, window)
  }
}
