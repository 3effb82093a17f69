import system { FakeDisk }

with Fs, Disk, FileInfo, FileControl = FakeDisk.new()

fn expect_library_to_remove_hidden_file(name: [u8]) {
  path = system.any_path(system.decode_file_name(name))
  hidden = system.any_path(hidden_name(name, 1))
  expect find(path).is_empty()

  io.save(hidden, "left")
  expect find(path).map(it => it.display()) == [hidden.display()]
  io.save_with(path, add => add("new"))
  expect not io.exists(hidden)
}

test "the hidden file that's found is the one that the library removes" (bytes: List<u8>) {
  name = concat(["m", bytes.first_items(254).filter(byte => byte != 0 and byte != '/')])
  expect_library_to_remove_hidden_file(name)
}

test "a long name is cut where the library cuts it" {
  end = each("Mmmmmm".bytes, "éééé".bytes, "€€€".bytes, "😀😀".bytes, [u8(0x80); 8][..])
  expect_library_to_remove_hidden_file(concat(["a".repeat(each(214..224)), end]))
}
