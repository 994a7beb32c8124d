// A small agent. It polls the groups whose folders it's given, and prints how each is throttled.
// With --tree, it watches every group in those folders, and prints the worst, and any other that
// has an alert or may hide groups. With --window, it also prints long deltas, and alerts on those.

import cli
import cpustat { Tracker, Watcher, Window }
import grants
import system
import tasks

// Shows which groups are being throttled by their processor quota.
data Options {
  folders: Folders,
  polls: cpustat.Count = 5,             // how many times to read each group
  interval: cpustat.PositiveTime = 1s,  // the time between polls
  tree: Bool,                           // watch every group in and below each folder
  entries: cpustat.Count = 10,          // with --tree, how many groups to print, besides warnings
  window: Window?,                      // also print the last N polls' total, and alert only on it
}

type Folders = List<cli.File> where it.size > 0

Options is cli.Cli { folders as "FOLDER" }

const alert_ratio = 0.25

fn status(edit tracker: Tracker, folder: Path, window: Window? = none) -> Text {
  report = tracker.poll(grants.readable(folder)) catch error { return "{error}" }
  describe_report(report, window)
}

// Returns the lines for one poll of a tree.
fn tree_status(
  edit watcher: Watcher,
  top: Path,
  most: cpustat.Count,
  window: Window? = none,
) -> List<Text> {
  entries = watcher.poll(grants.readable(top))
  first = entries.first_items(most)
  shown = first + entries[first.size..].filter(entry => needs_attention(entry, window))
  heading = "{top}: {shown.size} of {entries.size.with_noun("group", "groups")}"
  [heading] + shown.map(entry => "  {describe_entry(entry, window)}")
}

// An alert above the group doesn't count, since that group has its own line.
fn needs_attention(entry: cpustat.Entry, window: Window?) -> Bool {
  entry.listing_error is not none
    or (entry.outcome is :report(report) and raises_alert(report, window))
}

// With a window, only a long delta that fills it can raise one.
fn raises_alert(report: cpustat.Report, window: Window?) -> Bool {
  match window {
    none => report.change is :delta(delta) and is_starved(delta)
    some(full) => report.long_delta is some(long) and long.polls == full and is_starved(long.delta)
  }
}

fn is_starved(delta: cpustat.Delta) -> Bool { delta.throttle_ratio() >= alert_ratio }

fn describe_entry(entry: cpustat.Entry, window: Window?) -> Text {
  var parts = List<Text>()
  parts.push(match entry.outcome {
    :report(report) => describe_report(report, window)
    :failure(error) => "{error}"
  })

  parts.push(match entry.effective_quota {
    :unknown => "effective quota unknown"
    :unlimited => "effective quota unlimited"
    :limited(found) => "effective quota {found.processors().to_fixed(2)} from {found.name}"
  })

  if entry.most_throttled_above is some(above) {
    has_alert = window is none and is_starved(above.delta)
    parts.push("under {above.name}, {describe(above.delta, has_alert)}")
  }

  if entry.listing_error is some(error) { parts.push("groups may be missing: {error}") }

  // A job can name its own groups, and mustn't be able to forge a line or control the terminal.
  grants.escaped("{entry.name}: {parts.join("; ")}", system.no_limit)
}

fn describe_report(report: cpustat.Report, window: Window?) -> Text {
  quota = report.snapshot.limit.processors().map(share => "{share.to_fixed(2)} processors")
  has_alert = raises_alert(report, window)
  change = match report.change {
    :baseline(reason) => "new baseline ({reason.name})"
    :delta(delta) => describe(delta, has_alert: has_alert and window is none)
  }

  var text = "{quota else "unlimited"}, {change}"
  if window is not none and report.long_delta is some(long) {
    polls = long.polls.with_noun("poll", "polls")
    text.add("; over {polls}, {describe(long.delta, has_alert)}")
  }

  text
}

fn describe(delta: cpustat.Delta, has_alert: Bool) -> Text {
  alert = if has_alert { " ALERT" } else { "" }
  periods = "{delta.throttled_periods} of {delta.periods} periods"
  "throttled in {periods}, for {delta.throttled_time}{alert}"
}

fn main() -> u8 {
  options = cli.read<Options>("demo") catch error { return cli.report(error) }
  window = options.window
  var trackers = options.folders.map(_ => Tracker.new(window else 1))
  var watchers = options.folders.map(_ => Watcher.new(window else 1))
  for poll in 0..options.polls {
    if poll > 0 and tasks.sleep(options.interval) is not :woke { break }
    for index, folder in options.folders {
      if options.tree {
        for line in tree_status(edit watchers[index], folder.path(), options.entries, window) {
          Console.print(line)
        }
      } else {
        Console.print("{folder}: {status(edit trackers[index], folder.path(), window)}")
      }
    }
  }

  0
}
