// How a publisher writes its files. Each table keeps the reading that it was uploaded with.
import csv
import json { Json }
import unicode
import server/http
import ./notation { Notation }

pub table Separator | mark: csv.Separator {
  comma             | ','
  semicolon         | ';'
  tab               | '\t'
}

pub type Encoding = utf_8 | windows_1252

Encoding is Json {
  utf_8 as "utf-8"
  windows_1252 as "windows-1252"
}

Encoding is http.Query {
  utf_8 as "utf-8"
  windows_1252 as "windows-1252"
}

// The defaults are also how a table is read that was stored before there were options.
pub data Reading {
  separator: Separator = :comma,
  encoding: Encoding = :utf_8,
  header: Text? = none,
  footer: Text? = none,
  numbers: Notation = :plain,
}

pub Reading is Json { writes_null = true }

pub fn Reading.skips_rows(self) -> Bool { @header is not none or @footer is not none }

// What an upload says about its file. An empty value isn't taken for one that's left out.
pub data Options {
  separator: Separator? = none,
  encoding: Encoding? = none,
  header: Text? = none,
  footer: Text? = none,
  numbers: Notation? = none,
}

pub Options is http.Query { null_is_none = false }

pub fn Options.applied_to(self, last: Reading) -> Reading {
  Reading {
    separator: @separator else last.separator,
    encoding: @encoding else last.encoding,
    header: if @header is some(sent) { unless_empty(sent) } else { last.header },
    footer: if @footer is some(sent) { unless_empty(sent) } else { last.footer },
    numbers: @numbers else last.numbers,
  }
}

fn unless_empty(text: Str) -> Text? {
  if unicode.trim(text).is_empty() { none } else { text }
}

// Windows-1252 is Latin-1, apart from the bytes 0x80 to 0x9f. Five of those are undefined, and are
// read as a browser reads them.
const windows_extras: List<Char> =
  "€\u{81}‚ƒ„…†‡ˆ‰Š‹Œ\u{8d}Ž\u{8f}\u{90}‘’“”•–—˜™š›œ\u{9d}žŸ".char_list()

// A file that's valid UTF-8 is read as that, whatever the encoding.
pub fn Encoding.decode(self, file: [u8]) -> Text? {
  if file.utf8() is some(text) { return text }
  if self is :utf_8 { return none }

  var text = ""
  for byte in file {
    text.push_char(if byte is 0x80..=0x9f { windows_extras[byte - 0x80] } else { Char(byte) })
  }

  text
}
