// Says what a read has seen of a group's folder, for claims.

part of cpustat

// Whether the snapshot's counters and limit are what the files that were read say.
spec fn files_state(snapshot: Snapshot) -> Bool {
  any Folder.read_text(_, name) returned stat {
    name == "cpu.stat"
      and states_counters(stat, snapshot.counters)
      and if is_v1_stat(stat) {
        v1_files_state(snapshot.limit)
      } else {
        v2_file_states(snapshot.limit)
      }
  }
}

spec fn v1_files_state(limit: Limit) -> Bool {
  any Folder.read_text(_, quota_name) returned quota {
    any Folder.read_text(_, period_name) returned period {
      quota_name == "cpu.cfs_quota_us"
        and period_name == "cpu.cfs_period_us"
        and states_v1_limit(quota, period, limit)
    }
  }
}

spec fn v2_file_states(limit: Limit) -> Bool {
  any Folder.read_text(_, name) returned text { name == "cpu.max" and states_v2_limit(text, limit) }
}

// Whether this file is cpu.stat, or holds the limit in the version that cpu.stat has shown.
spec fn is_needed(name: Str) -> Bool {
  name == "cpu.stat"
    or any Folder.read_text(_, earlier) returned stat {
      earlier == "cpu.stat"
        and if is_v1_stat(stat) {
          name == "cpu.cfs_quota_us" or name == "cpu.cfs_period_us"
        } else {
          name == "cpu.max"
        }
    }
}

// Whether the folder had this identity each time that it was looked at.
spec fn every_look_found(identity: Identity) -> Bool {
  every Folder.stat returned found {
    found is some(stat) and stat.device == identity.device and stat.inode == identity.inode
  }
}

// Whether this is the identity that the folder had, or none if it couldn't be looked at.
spec fn is_identity_seen(seen: Identity?) -> Bool {
  match seen {
    some(identity) => Folder.stat returned _ and every_look_found(identity)
    none => Folder.stat never returned _
  }
}

// Whether these are the counters that cpu.stat had, or none if none were read.
spec fn are_counters_seen(seen: Counters?) -> Bool {
  match seen {
    some(counters) => any Folder.read_text(_, name) returned stat {
      name == "cpu.stat" and states_counters(stat, counters)
    }
    none => every Folder.read_text(_, name) returned stat {
      name != "cpu.stat" or not has_counters(stat)
    }
  }
}

// Whether the folder was missing, or had two different identities.
spec fn was_seen_to_go() -> Bool {
  any Folder.stat returned found {
    any Folder.stat returned other {
      not (found is some(a) and other is some(b) and a.device == b.device and a.inode == b.inode)
    }
  }
}

// Whether a file was missing, or cpu.stat had only the group's usage.
spec fn was_seen_without_controller() -> Bool {
  (any Folder.read_text failed error { error.reason is :missing })
    or any Folder.read_text(_, name) returned text { name == "cpu.stat" and has_only_usage(text) }
}

spec fn was_bad_text_read() -> Bool {
  any Folder.read_text(_, name) returned text {
    (name == "cpu.stat" and not has_counters(text))
      or (name == "cpu.max" and not is_v2_limit(text))
      or (name == "cpu.cfs_quota_us" and not is_quota(text, "-1"))
      or (name == "cpu.cfs_period_us" and stated_micros(text) is none)
  }
}

spec fn was_refused(error: io.Error) -> Bool {
  Folder.stat failed error or Folder.read_text failed error
}
