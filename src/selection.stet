// Which of a table's rows a chart shows.

pub type Selection = all | only(Set<Text>) | except(Set<Text>)

pub fn Selection.has(self, key: Str) -> Bool {
  // The claims about charts call this, so it needs its own.
  claim result
    == not ((self is :only(listed) and not listed.has(key))
      or (self is :except(hidden) and hidden.has(key)))

  match self {
    :all => true
    :only(keys) => keys.has(key)
    :except(keys) => not keys.has(key)
  }
}
