// What counts as the same name, key or label, when it's only spelled another way.
import unicode

// Two names or keys are taken for the same one if they differ only in case, in spacing, or in
// whether underscores stand for spaces.
pub fn fold(name: Str) -> Text {
  spaced = unicode.name_key(name).replace("_", " ")
  unicode.words(spaced).join(" ")
}

pub spec fn is_spelling(name: Str, of: Str) -> Bool {
  if fold(name) returns one {
    if fold(of) returns other { one == other }
  }
}
