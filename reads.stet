// Reads a snapshot from one group's folder, or says why it can't.

part of cpustat

// The only files that are ever read. For one group, an agent can grant just these, with
// grants.readable_files. Such a grant would hide a tree's groups from a Watcher.
pub const file_names: List<Text> = [stat_file, v2_limit_file, v1_quota_file, v1_period_file]

pub type ReadError =
  | gone           // The group doesn't exist, or was deleted while it was being read.
  | no_controller  // The folder has no quota files, as when the group's cpu controller is off.
  | malformed(BadField)
  | unreadable(io.Error)

// A field that's missing, repeated, or not a value that the kernel writes.
pub data BadField { file: Text, field: Text }

pub ReadError is Shown {
  fn text(self) -> LogLine {
    match self {
      :gone => "the group doesn't exist"
      :no_controller => "the folder has no processor quota files"
      :malformed(bad) => "{bad.file}: bad or missing {bad.field}"
      :unreadable(error) => "{error}"
    }
  }
}

// Reads the quota, period and counters of the group whose folder this is.
pub fn read_snapshot(folder: grants.Readable) -> Snapshot fails ReadError uses files.read {
  claim never uses files except [observe_group]
  claim before observe_group(group, _) { identical(group.grant, folder) and group.name == "." }
  claim observe_group.calls.size == 1
  claim succeeds == (observe_group returned _)
  claim if succeeds { last observe_group returned snapshot and result == snapshot }
  claim if fails error { observe_group failed error }

  var seen = Sighting {}
  observe_group(Folder { grant: folder }, edit seen)
}

// What a read has found so far. It can show a reset or a recreation even if the read then fails.
type Sighting { identity: Identity? = none, counters: Counters? = none }

// Reads a snapshot, and leaves what it found on the way in `seen`.
fn observe_group(folder: Folder, edit seen: Sighting) -> Snapshot fails ReadError {
  proved require seen == Sighting {}

  claim never uses files except [Folder.read_text, Folder.stat]
  claim before Folder.read_text(handle, name) { identical(handle, folder) and file_names.has(name) }

  claim before Folder.stat(handle) { identical(handle, folder) }

  // The snapshot is what the group's files said, and they all belonged to the group that it names.
  claim if succeeds { files_state(result) and every_look_found(result.identity) }

  // Only its version's files are read, once each, and the folder is looked at before and after.
  claim before Folder.read_text(_, name) {
    is_needed(name) and Folder.read_text(file: name) never called and Folder.stat returned _
  }

  claim after Folder.read_text failed _ { Folder.stat called }
  claim after Folder.read_text returned _ {
    if succeeds { Folder.stat returned _ } else { Folder.stat called }
  }

  // Every failure has its cause, so a sound group is always read.
  claim (fails :gone) == was_seen_to_go()
  claim if fails :no_controller { was_seen_without_controller() }
  claim if fails :malformed(_) { was_bad_text_read() }
  claim if fails :unreadable(error) { was_refused(error) }

  // A sign that the counters were lost is never passed off as a failure that keeps the baseline.
  claim if was_seen_without_controller() { fails :no_controller or fails :gone }

  // Nor is what the read found lost when it fails.
  claim if not (fails :gone) { is_identity_seen(seen.identity) }
  claim are_counters_seen(seen.counters)

  // The group can be deleted or replaced between any two reads. Checking its identity afterward
  // keeps two groups' files out of one snapshot, and finds the real cause of a failed read.
  identity = read_identity(folder)
  seen.identity = identity
  (limit, counters) = read_files(folder, edit seen) catch error {
    // If this look fails too, the first failure stands, since it may show that counters were lost.
    later = read_identity(folder) catch :unreadable(_) { fail error }
    fail if later == identity { error } else { ReadError.gone }
  }

  if read_identity(folder) != identity { fail :gone }
  Snapshot { identity, limit, counters }
}

// The folder's time is no part of its identity, since that changes while a group lives.
fn read_identity(folder: Folder) -> Identity {
  found = folder.stat() catch error { fail ReadError.unreadable(error) }
  stat = found else fail ReadError.gone
  Identity { device: stat.device, inode: stat.inode }
}

fn read_files(folder: Folder, edit seen: Sighting) -> (Limit, Counters) {
  (version, counters) = parse_stat(read_file(folder, stat_file))
  seen.counters = counters
  limit = match version {
    :v1 => parse_v1_limit(read_file(folder, v1_quota_file), read_file(folder, v1_period_file))
    :v2 => parse_v2_limit(read_file(folder, v2_limit_file))
  }

  (limit, counters)
}

fn read_file(folder: Folder, name: Str) -> Text {
  folder.read_text(name) catch error {
    fail if error.reason is :missing {
      ReadError.no_controller
    } else {
      ReadError.unreadable(error)
    }
  }
}
