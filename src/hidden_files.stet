// Finds and protects the files that `io.save_with` would remove.
//
// That function writes a hidden file beside its target, and then renames it. It takes any file that
// already has the hidden name for the remains of a crash, and removes it, whatever is in it. If
// that file is locked, it tries the name with -2, -3 and so on.
//
// Stet's library doesn't document the names or the lock. Both were found by watching it, so the
// tests check that it still behaves this way.
import file_details
import fnv
import io
import system { Disk }

// A hidden name has at most this much of its target's name.
const max_stem_bytes = 222

// In UTF-8, a character is one leading byte and up to this many continuation bytes.
const max_continuation_bytes = 3

// `io.save_with` takes a lock on this byte to mean that another run is still writing the file.
const in_use_at = 1 << 62

// Returns every ordinary file that `io.save_with(path, …)` may remove.
pub fn find(path: Path) -> List<Path> {
  target = file_details.resolve_link(path)
  name = target.name() else return []
  folder = target.encoded().trim_suffix(system.decode_file_name(name.bytes))
  var found = List<Path>(), attempt = 1
  loop {
    hidden = system.any_path(folder + hidden_name(name.bytes, attempt))
    there = file_details.metadata(hidden, follow: false) else return found
    if there.kind == :file { found.push(hidden) }
    attempt += 1
  }
}

// Stops `io.save_with` from removing this file, in any run, until the result is dropped.
pub fn lock(hidden: Path) -> io.File {
  file = io.open(hidden)
  if Disk.lock(file.handle, in_use_at, 1, :shared) is :failed(reason) { fail file.error(reason) }
  file
}

fn hidden_name(name: [u8], attempt: Int) -> Text {
  hash = fnv.hash_64(name.lower_ascii()).hex(16)
  number = if attempt == 1 { "" } else { "-{attempt}" }
  ".{system.decode_file_name(stem(name))}.{hash}{number}.saving~"
}

// Cuts a long name short. A cut inside a character moves back to where that character starts. The
// name needn't be UTF-8, so the cut never moves further than one character could need.
fn stem(name: [u8]) -> [u8] {
  if name.size <= max_stem_bytes { return name }
  var end = max_stem_bytes
  while max_stem_bytes - end < max_continuation_bytes and is_continuation(name[end]) { end -= 1 }
  name[..end]
}

fn is_continuation(byte: u8) -> Bool { byte is 0x80..=0xbf }
