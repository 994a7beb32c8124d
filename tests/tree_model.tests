// Checks a watcher against a plain model, which polls each group alone with a grant of its own.

import cpustat {
  EffectiveQuota, Entry, FakeGroup, GroupDelta, GroupQuota, Outcome, Tracker, Watcher,
}
import grants
import io
import system { Disk, FakeDisk, Fs }
import unix { FileControl, FileInfo }
import ./helpers/events { Event, happen }
import ./helpers/one_group { limit_of, long_growth, unlimited }
import ./helpers/trees { entry_for, long_growth_of, poll }

with Fs, Disk, FileInfo, FileControl = FakeDisk.new()

// Each comes after those above it.
table Place | label: Str | above: [Str] {
  top       | "."        | []
  dash      | "-"        | ["."]
  a         | "a"        | ["."]
  ab        | "a/b"      | [".", "a"]
  abc       | "a/b/c"    | [".", "a", "a/b"]
  ad        | "a/d"      | [".", "a"]
  beside    | "a-b"      | ["."]
}

fn Place.path(self) -> Path {
  system.any_path(if self == :top { "/tree" } else { "/tree/{@label}" })
}

// The numbers here are small, so floats are exact enough to tell them apart.
fn ratio(outcome: Outcome) -> F64 {
  if outcome is :report(cpustat.Report { change: :delta(delta), .. }) {
    delta.throttle_ratio()
  } else {
    0.0
  }
}

fn expected_quota(deepest_first: [(Text, Outcome)]) -> EffectiveQuota {
  var has_snapshot = false, quotas = List<GroupQuota>()
  for (name, outcome) in deepest_first {
    match outcome {
      :failure(error) => if error != :no_controller { return :unknown }
      :report(report) => {
        has_snapshot = true
        if report.snapshot.limit is cpustat.Limit { quota: :limited(quota), period } {
          quotas.push(GroupQuota { name, quota, period })
        }
      }
    }
  }

  if quotas.min_by(found => found.processors()) is some(least) { return :limited(least) }
  if has_snapshot { :unlimited } else { :unknown }
}

fn expected_above(deepest_first: [(Text, Outcome)]) -> GroupDelta? {
  (name, outcome) = try deepest_first.max_by(group => ratio(group.1))
  if ratio(outcome) > 0.0 { GroupDelta { name, delta: try outcome.delta() } } else { none }
}

fn sort_key(entry: Entry) -> (Int, F64, Int, Text) {
  match entry.outcome {
    :report(report) => match report.change {
      :delta(delta) => (0, 1.0 - delta.throttle_ratio(), -delta.throttled_time.ms(), entry.name)
      :baseline(_) => (1, 0.0, 0, entry.name)
    }
    :failure(_) => (2, 0.0, 0, entry.name)
  }
}

fn expected_entries(edit known: Map<Place, Tracker>, window: cpustat.Window) -> List<Entry> {
  var entries = List<Entry>(), outcomes = Map<Text, Outcome>(), listed = Set<Text>()
  for place in Place.all {
    folder = grants.readable(place.path())
    exists = folder.exists(".")
    is_found = place.above.last() is not some(parent) or (exists and listed.has(parent))
    if not is_found and not known.has(place) { continue }

    edit tracker = known.get_or_insert(place, Tracker.new(window))
    outcome = Outcome.report(tracker.poll(folder)) catch error { Outcome.failure(error) }
    if not exists { _ = known.swap_remove(place) }
    outcomes[place.label] = outcome

    is_listable = (folder.list_names(".").size >= 0) catch _ { false }
    if is_listable { listed.add(place.label) }
    above = place.above.reversed().map(name => (Text(name), outcomes[name]))
    entries.push(Entry {
      name: place.label,
      outcome,
      listing_error: if exists and not is_listable {
        io.Error { path: place.label, reason: :denied }
      } else {
        none
      },
      effective_quota: expected_quota([(Text(place.label), outcome)] + above),
      most_throttled_above: expected_above(above),
    })
  }

  entries.sorted_by(sort_key)
}

fn create_groups() -> List<FakeGroup> {
  var groups = List<FakeGroup>()
  for place in Place.all { groups.push(FakeGroup.create(place.path().display())) }
  groups
}

type Round = List<(Place, Event)> where it.size <= 8
type Rounds = List<Round> where it.size <= 8
type SmallWindow = Int where 1 <= it <= 4

test "a watcher agrees with polling each group alone" (rounds: Rounds, window: SmallWindow) {
  set_time_limit(120s)
  var groups = create_groups(), watcher = Watcher.new(window), known = Map<Place, Tracker>()
  expect poll(edit watcher) == expected_entries(edit known, window)
  for round in rounds {
    for (place, event) in round { happen(edit groups[Int(place)], event) }
    expect poll(edit watcher) == expected_entries(edit known, window)
  }
}

// Adds up a group's last few deltas, where a tracker subtracts one snapshot from another.
fn expected_long_growth(deltas: [cpustat.Delta], window: cpustat.Window) -> Text {
  last = deltas.last_items(window)
  if last.is_empty() { return "none" }
  periods = last.sum(delta => delta.periods)
  throttled = last.sum(delta => delta.throttled_periods)
  time = last.sum(delta => delta.throttled_time.ms()) * 1ms
  "{periods}, {throttled}, {time} over {last.size}"
}

fn without_long_delta(take entry: Entry) -> Entry {
  if edit entry.outcome is :report(report) { report.long_delta = none }
  entry
}

test "a long delta adds up the deltas since a baseline, and the window changes nothing else" (
  rounds: Rounds,
  window: SmallWindow,
) {
  set_time_limit(120s)
  var groups = create_groups(), watcher = Watcher.new(window), plain = Watcher.new()
  var since_baseline = Map<Text, List<cpustat.Delta>>()
  for round in [List<(Place, Event)>()] + rounds {
    for (place, event) in round { happen(edit groups[Int(place)], event) }
    entries = poll(edit watcher)
    expect entries.map(without_long_delta) == poll(edit plain).map(without_long_delta)
    for entry in entries {
      :report(report) = entry.outcome else continue
      edit deltas = since_baseline.get_or_insert(entry.name, [])
      if report.change is :delta(delta) { deltas.push(delta) } else { deltas.clear() }
      expect long_growth(report) == expected_long_growth(deltas, window)
    }
  }
}

test "whatever fails, no group is lost or called gone, and no quota is overstated" {
  set_time_limit(120s)
  var groups = create_groups(), watcher = Watcher.new(window: 2)
  groups[Int(Place.top)].set_limit(unlimited)
  groups[Int(Place.a)].set_limit(limit_of(10ms))
  groups[Int(Place.abc)].set_limit(unlimited)
  sound = poll(edit watcher)
  for edit group in groups { group.run(periods: 4, throttled_periods: 1) }

  var faulty = List<Entry>()
  simulate(() => { faulty = poll(edit watcher) })
  later = poll(edit watcher)
  expect faulty.size == sound.size
  for before in sound {
    entry = entry_for(faulty, before.name)
    expect entry.effective_quota == before.effective_quota or entry.effective_quota == :unknown

    // The periods that it ran are reported once, by the first poll that could read it.
    next = entry_for(later, before.name).outcome.delta()?.periods
    if entry.outcome is :failure(error) {
      expect error is :unreadable(_) and next == 4
    } else {
      expect entry.outcome.delta()?.periods == 4 and next == 0
    }

    polls = if entry.outcome is :failure(_) { 1 } else { 2 }
    expect long_growth_of(later, before.name) == "4, 1, 0s over {polls}"
  }
}
