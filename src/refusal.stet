// How a run stops when a file can be read, but can't be used or mustn't be replaced.

pub data Refused { message: Text }

pub fn refusal(path: Path, reason: Str) -> Refused {
  Refused { message: "{path.display()}: {reason}" }
}
