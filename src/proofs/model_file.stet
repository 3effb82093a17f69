// The lemma behind the claims of model_file.stet.
part of model_file

proof fn checksum_shows_change(saved: [u8], at: Int, byte: u8) {
  require is_whole(saved), 0 <= at < saved.size, byte != saved[at]
  claim not is_whole(saved.with_item_at(at, byte))

  end = saved.size - 4
  if at < end { crc32_shows_change(0, saved[..end], at, byte) }
}
