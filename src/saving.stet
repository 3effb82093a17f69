// Saves a model without harming the files that are already there.
import file_details
import fnv
import io
import system { Disk }
import ./model_file { signature }

// The most bytes of a file's name that go into its hidden file's.
const max_stem = 222

// A save passes over a hidden file that has this byte locked, as another save's would.
const in_use_at = 1 << 62

// `io.save` would write any path in /dev in place, even one that leads to an ordinary file, such as
// /dev/fd/3/m. `io.save_with` refuses those, but it also refuses devices and pipes.
pub fn save(path: Path, bytes: [u8]) {
  // Either way, these very bytes are handed over, once, to be written to this path.
  claim if succeeds {
    io.save returned _ or (io.save_with returned _ and hand_over returned _)
  }

  claim before io.save(written, contents, _) { written == path and contents == bytes }
  claim before io.save_with(written, _, _) { written == path }
  claim before hand_over(contents, _) { contents == bytes and hand_over never called }

  if io.stat(path) is some(it) and it.kind is :pipe | :socket | :char_device | :block_device {
    io.save(path, bytes)
  } else {
    _locked =
      hidden_files(path).filter(hidden => not is_replaceable(hidden)).map(hidden => spare(hidden))
    io.save_with(path, add => hand_over(bytes, add))
  }
}

// A claim can see the arguments of a named function, but not those of `add`. So keep this to the
// one call, which is only tested.
fn hand_over(bytes: [u8], add: fn([u8]) fails io.Error) { add(bytes) }

// Returns false for an ordinary file that has something in it, and doesn't begin as a model does.
// Fails if it can't be read.
pub fn is_replaceable(path: Path) -> Bool {
  if io.stat(path)?.kind != :file { return true }

  // Another run's hidden file can go at any moment.
  file = io.open(path) catch io.Error { reason: :missing, .. } { return true }
  file.size() == 0 or file.read_exact(0, signature.size) == signature.bytes
}

// No save removes this hidden file until the result is dropped.
fn spare(hidden: Path) -> io.File {
  file = io.open(hidden)
  if Disk.lock(file.handle, in_use_at, 1, :shared) is :failed(reason) { fail file.error(reason) }
  file
}

// A save writes a hidden file beside the one that `path` leads to, and first removes any file of
// that name. If it can't, it tries the name with -2, -3 and so on. Returns all that it may remove.
pub fn hidden_files(path: Path) -> List<Path> {
  target = file_details.resolve_link(path)
  name = target.name() else return []
  folder = target.encoded().trim_suffix(system.decode_file_name(name.bytes))
  var found = List<Path>(), attempt = 1
  loop {
    hidden = system.any_path(folder + hidden_name(name.bytes, attempt))
    there = file_details.metadata(hidden, follow: false) else return found
    if there.kind == :file { found.push(hidden) }
    attempt += 1
  }
}

// Stet's library doesn't give out this name, so the tests check that a save removes it.
fn hidden_name(name: [u8], attempt: Int) -> Text {
  var end = min(name.size, max_stem)
  while max_stem - 3 < end < name.size and name[end] is 0x80..=0xbf { end -= 1 }
  hash = fnv.hash_64(name.lower_ascii()).hex(16)
  number = if attempt == 1 { "" } else { "-{attempt}" }
  ".{system.decode_file_name(name[..end])}.{hash}{number}.saving~"
}
