test "Windows-1252 is only used for a file that isn't UTF-8" {
  expect each(Encoding.all).decode("Côte €") == "Côte €"
  expect Encoding.utf_8.decode(['C', 0xf4]) is none
  expect Encoding.windows_1252.decode(['C', 0xf4, 0x7f, 0x80, 0x81, 0x96, 0x9f, 0xa0, 0xff])
    == "Cô\u{7f}€\u{81}–Ÿ\u{a0}ÿ"
}

test "each byte of Windows-1252 is one character" (file: List<u8>) {
  expect Encoding.windows_1252.decode(concat([file, [0xff]]))?.char_count() == file.size + 1
}
