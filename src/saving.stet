// Saves a model, and says what that would do to the files that are already there.
import file_details
import fnv
import io
import system
import ./model_file { signature }

// The most bytes of a file's name that go into its hidden file's.
const max_stem = 222

// `io.save` would write any path in /dev in place, even one that leads to an ordinary file, such as
// /dev/fd/3/m. `io.save_with` refuses those, but it also refuses devices and pipes.
pub fn save(path: Path, bytes: [u8]) {
  claim if succeeds { io.save returned _ or io.save_with returned _ }
  claim before io.save(written, contents, _) { written == path and contents == bytes }
  claim before io.save_with(written, _, _) { written == path }

  if io.stat(path) is some(it) and it.kind is :pipe | :socket | :char_device | :block_device {
    io.save(path, bytes)
  } else {
    io.save_with(path, add => add(bytes))
  }
}

// Returns false for an ordinary file that has something in it, and doesn't begin as a model does.
pub fn is_replaceable(path: Path) -> Bool {
  start = start_of(path)
  start.is_empty() or start == signature.bytes
}

// Whether a hidden file could be what an interrupted save left. A power cut may have cut that
// short, or left zeros in it.
pub fn is_leftover(hidden: Path) -> Bool {
  for at, byte in start_of(hidden) {
    if byte != signature[at] and byte != 0 { return false }
  }

  true
}

// Returns as many of an ordinary file's bytes as a signature has, and none of anything else's.
fn start_of(path: Path) -> List<u8> {
  if io.stat(path)?.kind != :file { return [] }

  // Another run's hidden file can go at any moment.
  file = io.open(path) catch io.Error { reason: :missing, .. } { return [] }
  var start = List.filled(signature.size, u8(0))
  start.truncate(file.read_at(0, edit start))
  start
}

// A save writes a hidden file beside the one that `path` leads to, and first removes any file of
// that name. If it can't, it tries the name with -2, -3 and so on. Returns all that it may remove.
pub fn hidden_files(path: Path) -> List<Path> {
  target = file_details.resolve_link(path)
  name = target.name() else return []
  folder = target.encoded().trim_suffix(system.decode_file_name(name.bytes))
  var found = List<Path>(), attempt = 1
  loop {
    hidden = system.any_path(folder + hidden_name(name.bytes, attempt))
    there = file_details.metadata(hidden, follow: false) else return found
    if there.kind == :file { found.push(hidden) }
    attempt += 1
  }
}

// Stet's library doesn't give out this name, so the tests check that a save removes it.
fn hidden_name(name: [u8], attempt: Int) -> Text {
  var end = min(name.size, max_stem)
  while max_stem - 3 < end < name.size and name[end] is 0x80..=0xbf { end -= 1 }
  hash = fnv.hash_64(name.lower_ascii()).hex(16)
  number = if attempt == 1 { "" } else { "-{attempt}" }
  ".{system.decode_file_name(name[..end])}.{hash}{number}.saving~"
}
