// Finds the groups in a tree.

part of cpustat

// What listing one folder gave. Folders may be missing from it if there's an error.
type Listing { subfolders: List<Text> = [], error: io.Error? = none }

// Returns the listing of each folder in the tree, by name. A group that's `known` is left out only
// if it, or a folder above it, was found to be missing.
fn find_groups(top: grants.Readable, known: [Text]) -> Map<Text, Listing> {
  claim never uses files except [
    grants.Readable.list,
    grants.Readable.list_names,
    grants.Readable.stat,
  ]
  claim before grants.Readable.list(grant, _) { identical(grant, top) }
  claim before grants.Readable.list_names(grant, _) { identical(grant, top) }
  claim before grants.Readable.stat(grant, _) { identical(grant, top) }

  var found = Map<Text, Listing>()
  search_if_folder(top, top_name, edit found)
  for name in known {
    if found.has(name) { continue }

    // It may be hidden by a listing that failed. Each folder on the way down to it is checked,
    // since the grant would follow a link that had replaced one.
    var may_be_hidden = false
    for step in reverse names_up_from(name) {
      if may_be_hidden and not found.has(step) { search_if_folder(top, step, edit found) }
      listing = found.get(step) else break
      may_be_hidden = listing.error is not none
    }
  }

  found
}

// Returns this name and those above it, such as "ci/build", "ci" and ".".
fn names_up_from(name: Str) -> List<Str> {
  claim every step in result { is_at_or_above(step, name) }
  claim every other: Text {
    if is_at_or_above(other, name) { result.has(other) }
  }

  claim every i in 0..result.size {
    every j in 0..i { depth_of(result[j]) > depth_of(result[i]) }
  }

  var names = List<Str>(), rest = name
  while rest != top_name {
    invariant is_at_or_above(rest, name)
    invariant every step in names {
      is_at_or_above(step, name) and depth_of(step) > depth_of(rest)
    }

    invariant every other: Text {
      if is_at_or_above(other, name) { names.has(other) or is_at_or_above(other, rest) }
    }

    names.push(rest)
    (parent, child) = rest.cut_last('/')
    if child is none { break }
    rest = parent
  }

  names.push(top_name)
  names
}

// Adds this folder and those below it to `found`, unless it isn't there.
fn search_if_folder(top: grants.Readable, start: Str, edit found: Map<Text, Listing>) {
  stat = stat_if_folder(top, start) catch error {
    found[start] = Listing { error }
    return
  }

  var pending: List<Text> = if stat is none { [] } else { [start] }
  while pending.pop() is some(name) {
    listing = list_folder(Folder { grant: top, name })
    pending.extend(listing.subfolders)
    found[name] = listing
  }
}

fn list_folder(folder: Folder) -> Listing {
  entries = folder.grant.list(folder.name) catch _ { return list_one_by_one(folder) }
  subfolders = entries.filter(entry => entry.stat.kind == :folder)
  Listing { subfolders: subfolders.map(entry => folder.path_of(entry.name)) }
}

// This takes twice as long as `list`. But that fails as a whole if one name can't be looked up,
// which mustn't hide the groups beside it.
fn list_one_by_one(folder: Folder) -> Listing {
  names = folder.grant.list_names(folder.name) catch error {
    // A folder that has just gone hides no groups.
    return if error.reason is :missing | :not_folder { Listing {} } else { Listing { error } }
  }

  var listing = Listing {}
  for name in names {
    path = folder.path_of(name)
    stat = stat_if_folder(folder.grant, path) catch error {
      listing.error = listing.error else error
      continue
    }

    if stat is not none { listing.subfolders.push(path) }
  }

  listing
}
