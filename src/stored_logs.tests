// Reaches the server's copies of the logs, on a scene's disk.
import server/scenarios { main_host }

// Returns the files that begin with this text.
fn paths_of(start: Str) -> List<Text> {
  main_host()
    .edit_disk(disk => disk.files.keys().filter(path => disk.files[path].starts_with(start)))
}

// Returns where the server keeps the log that has this text.
pub fn path_of(log: Str) -> Text {
  [path] = paths_of(log) else panic("one file has the log")
  path
}

// Has the disk refuse to read the log that has this text, or else every log that it has so far.
pub fn make_unreadable(log: Str = "time,") {
  paths = paths_of(log)
  expect not paths.is_empty()
  main_host().edit_disk(disk => disk.denied.extend(paths))
}

pub fn make_readable() { main_host().edit_disk(disk => disk.denied.clear()) }
