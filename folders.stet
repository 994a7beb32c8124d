// Reaches one group's folder through a grant of that folder, or of a folder above it.

part of cpustat

// The name of the granted folder itself.
const top_name = "."

// A group's folder. Below the top it follows no link, and its errors name a file as a grant of
// just this folder would.
type Folder { grant: read grants.Readable, name: Str = top_name }

// Returns the path from the top of something that's in the folder.
fn Folder.path_of(self, item: Str) -> Text {
  claim result.bytes == if @name == "." { item.bytes } else { @name.bytes + ['/'] + item.bytes }

  if @name == top_name { item } else { "{@name}/{item}" }
}

// Returns none if the folder isn't there.
fn Folder.stat(self) -> io.Stat? fails io.Error {
  claim never uses files except [grants.Readable.stat]
  claim before grants.Readable.stat(grant, name) { identical(grant, @grant) and name == @name }
  claim grants.Readable.stat.calls.size == 1
  claim every grants.Readable.stat returned found {
    succeeds and result == if @name == "." or found?.kind == :folder { found } else { none }
  }

  claim every grants.Readable.stat failed error {
    if @name != "." and error.reason is :not_folder {
      succeeds and result is none
    } else {
      fails reported and is_passed_on(error, reported, self, ".")
    }
  }

  if @name == top_name { return @grant.stat(".") }
  stat_if_folder(@grant, @name) catch error { fail io.Error { ..error, path: "." } }
}

// Returns none unless there's a folder at this path from the top. A link isn't a folder, wherever
// it leads.
fn stat_if_folder(top: grants.Readable, path: Str) -> io.Stat? fails io.Error {
  found = top.stat(path) catch error {
    if error.reason is :not_folder { return none }  // A file has replaced a folder above it.
    fail error
  }

  if found?.kind == :folder { found } else { none }
}

fn Folder.read_text(self, file: Str) -> Text fails io.Error {
  claim never uses files except [grants.Readable.read_text, grants.Readable.stat]
  claim before grants.Readable.stat(grant, name) {
    identical(grant, @grant) and @name != "." and name == @path_of(file)
  }

  claim before grants.Readable.read_text(grant, name) {
    identical(grant, @grant) and name == @path_of(file)
  }

  claim before grants.Readable.read_text {
    @name == "." or (last grants.Readable.stat returned found and found?.kind != :link)
  }

  claim grants.Readable.read_text.calls.size <= 1
  claim succeeds == (grants.Readable.read_text returned _)
  claim if succeeds {
    last grants.Readable.read_text returned text and result == text
  }

  claim if fails reported {
    (any grants.Readable.read_text failed error { is_passed_on(error, reported, self, file) })
      or (any grants.Readable.stat failed error { is_passed_on(error, reported, self, file) })
      or (reported.reason is :denied
        and any grants.Readable.stat returned found { found?.kind == :link })
  }

  if @name == top_name { return @grant.read_text(file) }

  // The grant would follow a link to any other group, and so pass off that group's quota as this
  // one's.
  path = @path_of(file)
  found = @grant.stat(path) catch error { fail io.Error { ..error, path: file } }
  if found?.kind == :link { fail io.Error { path: file, reason: :denied } }
  @grant.read_text(path) catch error { fail io.Error { ..error, path: file } }
}

// Whether `reported` is the grant's error, which below the top names just the file.
spec fn is_passed_on(error: io.Error, reported: io.Error, folder: Folder, file: Str) -> Bool {
  reported == if folder.name == "." { error } else { io.Error { ..error, path: file } }
}
