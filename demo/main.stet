// A small agent. It polls the groups whose folders it's given, and prints how each is throttled.
// With --tree, it watches every group in those folders, and prints the worst.

import cli
import cpustat { Tracker, Watcher }
import grants
import system
import tasks

// Shows which groups are being throttled by their processor quota.
data Options {
  folders: Folders,
  polls: cpustat.Count = 5,             // how many times to read each group
  interval: cpustat.PositiveTime = 1s,  // the time between polls
  tree: Bool,                           // watch every group in and below each folder
  entries: cpustat.Count = 10,          // with --tree, how many groups to print in each poll
}

type Folders = List<cli.File> where it.size > 0

Options is cli.Cli { folders as "FOLDER" }

const alert_ratio = 0.25

fn status(edit tracker: Tracker, folder: Path) -> Text {
  report = tracker.poll(grants.readable(folder)) catch error { return "{error}" }
  describe_report(report)
}

// Returns the lines for one poll of a tree.
fn tree_status(edit watcher: Watcher, top: Path, most: cpustat.Count) -> List<Text> {
  entries = watcher.poll(grants.readable(top))
  shown = entries.first_items(most)
  heading = "{top}: {shown.size} of {entries.size.with_noun("group", "groups")}"
  [heading] + shown.map(entry => "  {describe_entry(entry)}")
}

fn describe_entry(entry: cpustat.Entry) -> Text {
  var parts = List<Text>()
  parts.push(match entry.outcome {
    :report(report) => describe_report(report)
    :failure(error) => "{error}"
  })

  parts.push(match entry.effective_quota {
    :unknown => "effective quota unknown"
    :unlimited => "effective quota unlimited"
    :limited(found) => "effective quota {found.processors().to_fixed(2)} from {found.name}"
  })

  if entry.most_throttled_above is some(above) {
    parts.push("under {above.name}, {describe(:delta(above.delta))}")
  }

  if entry.listing_error is some(error) { parts.push("groups may be missing: {error}") }

  // A job can name its own groups, and mustn't be able to forge a line or control the terminal.
  grants.escaped("{entry.name}: {parts.join("; ")}", system.no_limit)
}

fn describe_report(report: cpustat.Report) -> Text {
  quota = report.snapshot.limit.processors().map(share => "{share.to_fixed(2)} processors")
  "{quota else "unlimited"}, {describe(report.change)}"
}

fn describe(change: cpustat.Change) -> Text {
  match change {
    :baseline(reason) => "new baseline ({reason.name})"
    :delta(delta) => {
      alert = if delta.throttle_ratio() >= alert_ratio { " ALERT" } else { "" }
      periods = "{delta.throttled_periods} of {delta.periods} periods"
      "throttled in {periods}, for {delta.throttled_time}{alert}"
    }
  }
}

fn main() -> u8 {
  options = cli.read<Options>("demo") catch error { return cli.report(error) }
  var trackers = options.folders.map(_ => Tracker.new())
  var watchers = options.folders.map(_ => Watcher.new())
  for poll in 0..options.polls {
    if poll > 0 and tasks.sleep(options.interval) is not :woke { break }
    for index, folder in options.folders {
      if options.tree {
        for line in tree_status(edit watchers[index], folder.path(), options.entries) {
          Console.print(line)
        }
      } else {
        Console.print("{folder}: {status(edit trackers[index], folder.path())}")
      }
    }
  }

  0
}
