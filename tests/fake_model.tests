// Does generated steps to fake groups, and to a model of the kernel's that never looks at the disk.

import cpustat { Entry, FakeGroup, Version, Watcher }
import ./helpers/one_group { grant_of, limit_of }
import ./helpers/trees { summary }

with cpustat

// Each comes after those above it, and they're in order of name.
table Place | label: Str | above: [Str] {
  top       | "."        | []
  a         | "a"        | ["."]
  ab        | "a/b"      | [".", "a"]
  abc       | "a/b/c"    | [".", "a", "a/b"]
  ad        | "a/d"      | [".", "a"]
  beside    | "ab"       | ["."]
  e         | "e"        | ["."]
  ef        | "e/f"      | [".", "e"]
}

// The fake disk treats each of the first three in its own way.
table Top | path: Str {
  sys     | "/sys/fs/cgroup"
  tmp     | "/tmp/tree"
  here    | "tree"
  root    | "/jobs"
}

fn Place.path_in(self, top: Top) -> Text { "{top.path}/{@label}" }

// No two groups have the same id, even at one path.
type Group { id: Int, quota: cpustat.PositiveTime, periods: Int = 0 }

type Kernel { folders: Set<Text> = Set(), groups: Map<Text, Group> = Map(), created: Int = 0 }

fn Kernel.delete(edit self, place: Place) {
  for other in Place.all {
    if other == place or other.above.has(place.label) {
      _ = @folders.swap_remove(other.label)
      _ = @groups.swap_remove(other.label)
    }
  }
}

// Returns the new group's id. Any folder that's missing above it is made as a plain one.
fn Kernel.create(edit self, place: Place, quota: cpustat.PositiveTime) -> Int {
  @delete(place)
  for name in place.above { @folders.add(name) }
  @folders.add(place.label)
  @created += 1
  @groups[place.label] = Group { id: @created, quota }
  @created
}

// Returns what a watcher should say. `known` has what it last read in each folder that it knows.
fn Kernel.poll(self, edit known: Map<Text, Group?>) -> List<Text> {
  var lines = List<Text>()
  for place in Place.all {
    name = place.label
    if @groups.get(name) is some(group) {
      change: Text = match known.get(name) else none {
        none => "first"
        some(last) if last.id != group.id => "recreated"
        some(last) if last.periods > group.periods => "counter_reset"
        some(last) => "0/{group.periods - last.periods}"
      }

      lines.push("{name}: {change}, {group.periods} in all, {group.quota}")
      known[name] = group
    } else if @folders.has(name) {
      lines.push("{name}: no_controller")
      if not known.has(name) { known[name] = none }
    } else if known.swap_remove(name) is not none or place == :top {
      lines.push("{name}: gone")
    }
  }

  lines
}

fn describe(entry: Entry) -> Text {
  :report(report) = entry.outcome else return summary(entry)
  :limited(quota) = report.snapshot.limit.quota else panic("every group here has a quota")
  "{summary(entry)}, {report.snapshot.counters.periods} in all, {quota}"
}

// A fake group, and the model's group that it stands for.
type Handle { fake: FakeGroup, id: Int, quota: cpustat.PositiveTime = 50ms }

fn create(edit kernel: Kernel, top: Top, place: Place, version: Version) -> Handle {
  fake = FakeGroup.create(place.path_in(top), limit_of(50ms), version)
  Handle { fake, id: kernel.create(place, 50ms) }
}

type Action = run | set_limit | reset | delete | recreate

fn act(edit handle: Handle, edit kernel: Kernel, place: Place, action: Action) {
  is_alive = kernel.groups.get(place.label)?.id == handle.id
  match action {
    :delete => {
      handle.fake.delete()
      if is_alive or not kernel.groups.has(place.label) { kernel.delete(place) }
    }
    :recreate => {
      handle.fake.recreate()
      handle.id = kernel.create(place, handle.quota)
    }
    :run if is_alive => {
      handle.fake.run(periods: 1)
      kernel.groups[place.label].periods += 1
    }
    :set_limit if is_alive => {
      handle.quota += 1ms
      handle.fake.set_limit(limit_of(handle.quota))
      kernel.groups[place.label].quota = handle.quota
    }
    :reset if is_alive => {
      handle.fake.reset_counters()
      kernel.groups[place.label].periods = 0
    }
    :run => expect handle.fake.run(periods: 1) fails :gone
    :set_limit => expect handle.fake.set_limit(limit_of(1ms)) fails :gone
    :reset => expect handle.fake.reset_counters() fails :gone
  }
}

// A test keeps two fake groups for each place, of which at most one is alive.
type Slot = left | right
type Step = create(Place, Slot) | act(Place, Slot, Action) | poll
type Steps = List<Step> where it.size <= 40

test "fake groups give the polls that real ones would, whatever is done in whatever order" (
  top: Top,
  version: Version,
  steps: Steps,
) {
  set_time_limit(120s)
  var kernel = Kernel {}, handles = Map<(Place, Slot), Handle>()
  for place in Place.all {
    for slot in Slot.all {
      handles[(place, slot)] = create(edit kernel, top, place, version)
    }
  }

  // Whatever the steps have left behind, the tree can then be replaced and deleted.
  ending: List<Step> = [
    :poll,
    :act(:top, :right, :recreate),
    :poll,
    :act(:top, :right, :delete),
    :poll,
    :poll,
  ]

  var watcher = Watcher.new(), known = Map<Text, Group?>()
  for step in steps + ending {
    match step {
      :create(place, slot) => handles[(place, slot)] = create(edit kernel, top, place, version)
      :act(place, slot, action) => act(edit handles[(place, slot)], edit kernel, place, action)
      :poll => {
        entries = watcher.poll(grant_of(top.path))
        expect entries.sorted_by(entry => entry.name[..]).map(describe) == kernel.poll(edit known)
      }
    }
  }
}

type Level = Int where 0 <= it <= 2

// The test above lets changes pile up between polls. This one reads every group after each step,
// and has so few that most steps meet what an earlier one left.
test "a fake group is gone from when it or a group above it goes, until it's recreated" (
  top: Top,
  steps: List<(Level, Action)>,
) {
  places = [Place.top, :a, :ab]
  var kernel = Kernel {}, handles = List<Handle>()
  for place in places { handles.push(create(edit kernel, top, place, :v2)) }
  for (level, action) in steps {
    act(edit handles[level], edit kernel, places[level], action)
    for place in places {
      folder = grant_of(place.path_in(top))
      if kernel.groups.get(place.label) is some(group) {
        expect cpustat.read_snapshot(folder).counters.periods == group.periods
      } else if kernel.folders.has(place.label) {
        expect cpustat.read_snapshot(folder) fails :no_controller
      } else {
        expect cpustat.read_snapshot(folder) fails :gone
      }
    }
  }
}
