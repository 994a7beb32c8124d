// A small agent. It polls the groups whose folders it's given, and prints how each is throttled.
// With --tree, it watches every group in those folders, and prints the worst, and any other that
// has an alert or may hide groups. With --window, it also prints long deltas, and alerts on those.

import cli
import cpustat { Tracker, Watcher, Window }
import grants
import system
import tasks

// Shows which groups are being throttled by their processor quota.
data Options {
  folders: Folders,
  polls: cpustat.Count = 5,             // how many times to read each group
  interval: cpustat.PositiveTime = 1s,  // the time between polls
  tree: Bool,                           // watch every group in and below each folder
  entries: cpustat.Count = 10,          // with --tree, how many groups to print, besides warnings
  window: Window?,                      // also print the last N polls' total, and alert only on it
}

type Folders = List<cli.File> where it.size > 0

Options is cli.Cli { folders as "FOLDER" }

const alert_ratio = 0.25

// A delta that's printed, and the polls that it covers if it's a long one.
type Growth { delta: cpustat.Delta, polls: Window? = none }

// With a window, only a long delta that fills it can raise one. Without, only a poll's own can.
fn Growth.raises_alert(self, window: Window?) -> Bool {
  @polls == window and @delta.throttle_ratio() >= alert_ratio
}

// Returns the report's long delta, if it has one and a window was asked for.
fn long_growth(report: cpustat.Report, window: Window?) -> Growth? {
  if window is none { return none }
  report.long_delta.map(long => Growth { delta: long.delta, polls: long.polls })
}

// What's remembered about one of the folders from poll to poll.
type Monitor = group(Tracker) | tree(Watcher)

fn Monitor.new(options: Options) -> Monitor {
  window = options.window else 1
  if options.tree { :tree(Watcher.new(window)) } else { :group(Tracker.new(window)) }
}

fn Monitor.print_poll(edit self, folder: cli.File, options: Options) {
  match edit self {
    :group(tracker) =>
      Console.print("{folder}: {status(edit tracker, folder.path(), options.window)}")
    :tree(watcher) => {
      lines = tree_status(edit watcher, folder.path(), options.entries, options.window)
      for line in lines { Console.print(line) }
    }
  }
}

fn status(edit tracker: Tracker, folder: Path, window: Window? = none) -> Text {
  report = tracker.poll(grants.readable(folder)) catch error { return "{error}" }
  describe_report(report, window)
}

// Returns the lines for one poll of a tree.
fn tree_status(
  edit watcher: Watcher,
  top: Path,
  most: cpustat.Count,
  window: Window? = none,
) -> List<Text> {
  entries = watcher.poll(grants.readable(top))
  first = entries.first_items(most)
  shown = first + entries[first.size..].filter(entry => needs_attention(entry, window))
  heading = "{top}: {shown.size} of {entries.size.with_noun("group", "groups")}"
  [heading] + shown.map(entry => "  {describe_entry(entry, window)}")
}

// An alert above the group doesn't count, since that group has its own line.
fn needs_attention(entry: cpustat.Entry, window: Window?) -> Bool {
  if entry.listing_error is not none { return true }
  :report(report) = entry.outcome else return false
  (report.change is :delta(delta) and Growth { delta }.raises_alert(window))
    or (long_growth(report, window) is some(long) and long.raises_alert(window))
}

fn describe_entry(entry: cpustat.Entry, window: Window?) -> Text {
  var parts = List<Text>()
  parts.push(match entry.outcome {
    :report(report) => describe_report(report, window)
    :failure(error) => "{error}"
  })

  parts.push(match entry.effective_quota {
    :unknown => "effective quota unknown"
    :unlimited => "effective quota unlimited"
    :limited(found) => "effective quota {found.processors().to_fixed(2)} from {found.name}"
  })

  if entry.most_throttled_above is some(above) {
    parts.push("under {above.name}, {describe(Growth { delta: above.delta }, window)}")
  }

  if entry.listing_error is some(error) { parts.push("groups may be missing: {error}") }

  // A job can name its own groups, and mustn't be able to forge a line or control the terminal.
  grants.escaped("{entry.name}: {parts.join("; ")}", system.no_limit)
}

fn describe_report(report: cpustat.Report, window: Window?) -> Text {
  quota = report.snapshot.limit.processors().map(share => "{share.to_fixed(2)} processors")
  change = match report.change {
    :baseline(reason) => "new baseline ({reason.name})"
    :delta(delta) => describe(Growth { delta }, window)
  }

  var text = "{quota else "unlimited"}, {change}"
  if long_growth(report, window) is some(long) { text.add("; {describe(long, window)}") }
  text
}

fn describe(growth: Growth, window: Window?) -> Text {
  span = growth.polls.map(polls => "over {polls.with_noun("poll", "polls")}, ")
  periods = "{growth.delta.throttled_periods} of {growth.delta.periods} periods"
  alert = if growth.raises_alert(window) { " ALERT" } else { "" }
  "{span else ""}throttled in {periods}, for {growth.delta.throttled_time}{alert}"
}

fn main() -> u8 {
  options = cli.read<Options>("demo") catch error { return cli.report(error) }
  var monitors = options.folders.map(_ => Monitor.new(options))
  for poll in 0..options.polls {
    if poll > 0 and tasks.sleep(options.interval) is not :woke { break }
    for index, folder in options.folders { monitors[index].print_poll(folder, options) }
  }

  0
}
