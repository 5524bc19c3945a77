// Puts pages in the output folder, whole, and never among another run's.
import codec
import io
import ./canvas { Canvas }
import ./png

pub data FolderInUse { page: Text }

pub fn page_name(number: Int) -> Text { "page-{number.zero_pad(4)}.png" }

// Makes the folder if it's missing, and refuses one that has pages. Those that were left by a
// longer log would pass for this one's.
pub fn prepare(folder: Path, needs_lock: Bool) -> io.Lock? {
  io.make_folders(folder)
  lock = if needs_lock { some(io.lock("{folder}/")) } else { none }
  for name in io.list_names(folder) {
    if name.starts_with("page-") and name.ends_with(".png") { fail FolderInUse { page: name } }
  }

  lock
}

// `io.save_new` needs the whole file in memory, and `io.save_with` would replace one that's there.
// So this writes a draft that no other run will name, and then renames it if the name is free.
pub fn save_picture(folder: Path, name: Str, picture: Canvas) {
  // The page gets its name only once it's whole, and a failure is never hidden.
  claim before io.rename_new(from, _, _) { io.save_with(path: from) returned _ }
  claim if succeeds { io.rename_new returned _ }

  path: Path = "{folder}/{name}"
  draft: Path = "{folder}/.{name}.{codec.hex(Random.bytes(8))}"
  {
    io.save_with(draft, durable: false, add => png.write(picture, add))  // The rename syncs it.
    io.rename_new(draft, path)
  } catch failure {
    io.remove(draft) catch _ {}  // The first failure is the one to report.
    fail io.error(path, failure.reason)
  }
}
