// Saves a model, and destroys no file but an empty one or an earlier model. A run calls `check`
// before it reads or fits anything, and `save` once it has the model.
import io
import system { Disk }
import ./hidden_files
import ./model { Model }
import ./model_file { signature }
import ./refusal { refusal }

// Refuses a path that leads to the trips that the run reads, or to anything else that mustn't be
// replaced.
pub fn check(model_path: Path, trips_path: Path?) {
  claim if succeeds { was_checked(model_path, trips_path) }

  if trips_path is some(trips) {
    if io.is_same_file(trips, model_path)
        or hidden_files.find(model_path).any(hidden => io.is_same_file(trips, hidden)) {
      fail refusal(model_path, "saving there would replace the trips in {trips.display()}")
    }
  }

  if not is_replaceable(model_path) {
    fail refusal(model_path, "it isn't a model, and the save would destroy it")
  }
}

pub spec fn was_checked(model_path: Path, trips_path: Path?) -> Bool {
  is_replaceable(model_path) returned true
    and if trips_path is some(trips) { io.is_same_file(trips, model_path) returned false }
}

// Returns false for an ordinary file that has something in it, and doesn't begin as a model does.
// Fails if it can't be read.
fn is_replaceable(path: Path) -> Bool {
  if io.stat(path)?.kind != :file { return true }

  // Another run's hidden file can go at any moment.
  file = io.open(path) catch io.Error { reason: :missing, .. } { return true }
  file.size() == 0 or file.read_exact(0, signature.size) == signature.bytes
}

// Writes to a device or a pipe in place, and replaces anything else whole or not at all. Neither of
// the library's calls does both. `io.save_with` refuses devices and pipes, and `io.save` writes any
// path in /dev in place, even one that leads to an ordinary file, such as /dev/fd/3/m.
pub fn save(path: Path, model: Model) {
  claim never uses files except [files.read, io.save, io.save_with, Disk.lock]

  // Either way, the model's bytes are handed over to be written to this path.
  claim if succeeds {
    io.save returned _ or (io.save_with returned _ and hand_over returned _)
  }

  claim before io.save(written, bytes, _) { written == path and are_bytes_of(bytes, model) }
  claim before io.save_with(written, _, _) { written == path }
  claim before hand_over(bytes, _) { are_bytes_of(bytes, model) and hand_over never called }

  // Nothing that could hold an earlier model is written in place.
  claim before io.save(written, _, _) {
    any io.stat(seen) returned found {
      seen == written
        and found is some(it)
        and it.kind is :pipe | :socket | :char_device | :block_device
    }
  }

  bytes = model_file.encode(model)
  if io.stat(path) is some(it) and it.kind is :pipe | :socket | :char_device | :block_device {
    io.save(path, bytes)
  } else {
    replace_file(path, bytes)
  }
}

spec fn are_bytes_of(bytes: [u8], model: Model) -> Bool {
  last model_file.encode(model) returned encoded and bytes == encoded
}

// `io.save_with` would remove even trips if they had its hidden file's name, so such files stay
// locked until it has finished.
fn replace_file(path: Path, bytes: [u8]) {
  to_spare = hidden_files.find(path).filter(hidden => not is_replaceable(hidden))
  locks = to_spare.map(hidden => hidden_files.lock(hidden))
  io.save_with(path, add => hand_over(bytes, add))
  drop(locks)
}

// A claim can see the arguments of a named function, but not those of `add`. So keep this to the
// one call, which is only tested.
fn hand_over(bytes: [u8], add: fn([u8]) fails io.Error) { add(bytes) }
