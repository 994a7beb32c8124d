// Says what a read has seen of a group's folder, for claims.

part of cpustat

// Whether the snapshot's counters and limit are what the files that were read say.
spec fn files_state(snapshot: Snapshot) -> Bool {
  any grants.Readable.read_text(_, name) returned stat {
    name == "cpu.stat"
      and states_counters(stat, snapshot.counters)
      and if is_v1_stat(stat) {
        v1_files_state(snapshot.limit)
      } else {
        v2_file_states(snapshot.limit)
      }
  }
}

spec fn v1_files_state(limit: Limit) -> Bool {
  any grants.Readable.read_text(_, quota_name) returned quota {
    any grants.Readable.read_text(_, period_name) returned period {
      quota_name == "cpu.cfs_quota_us"
        and period_name == "cpu.cfs_period_us"
        and states_v1_limit(quota, period, limit)
    }
  }
}

spec fn v2_file_states(limit: Limit) -> Bool {
  any grants.Readable.read_text(_, name) returned text {
    name == "cpu.max" and states_v2_limit(text, limit)
  }
}

// Whether the folder had this identity each time that it was looked at.
spec fn every_look_found(identity: Identity) -> Bool {
  every grants.Readable.stat returned found {
    found is some(stat) and stat.device == identity.device and stat.inode == identity.inode
  }
}
