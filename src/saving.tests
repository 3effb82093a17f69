import system { FakeDisk }

with Fs, Disk, FileInfo, FileControl = FakeDisk.new()

fn expect_save_to_remove_hidden_file(name: [u8]) {
  path = system.any_path(system.decode_file_name(name))
  hidden = system.any_path(hidden_name(name, 1))
  expect hidden_files(path).is_empty()

  io.save(hidden, "left")
  expect hidden_files(path).map(it => it.display()) == [hidden.display()]
  io.save(path, "new")
  expect not io.exists(hidden)
}

test "the hidden file that's found is the one that a save removes" (bytes: List<u8>) {
  name = concat(["m", bytes.first_items(254).filter(byte => byte != 0 and byte != '/')])
  expect_save_to_remove_hidden_file(name)
}

test "a long name is cut where a save cuts it" {
  end = each("Mmmmmm".bytes, "éééé".bytes, "€€€".bytes, "😀😀".bytes, [u8(0x80); 8][..])
  expect_save_to_remove_hidden_file(concat(["a".repeat(each(214..224)), end]))
}
