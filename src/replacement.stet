// An old table beside the one that replaces it. Everything that judges a chart's move starts here.
import ./grid { Grid }
import ./matching { Matching }

// `is_corrected_for_new_table` says that the old table's corrections were last saved while the new
// one was the newest. Otherwise they've carried over from another, and may be stale.
pub data Replacement {
  before: read Grid,
  after: read Grid,
  matches: Matching,
  is_corrected_for_new_table: Bool,
}

// Returns an old column's new name, and its positions in the old table and the new. It's none if
// the column has no match.
pub fn Replacement.matched_column(self, old_name: Str) -> (Str, Int, Int)? {
  name = try @matches.columns.target(old_name)
  old_at = @before.columns.find(old_name) else panic("a match is from the old table")
  new_at = @after.columns.find(name) else panic("a match is in the new table")
  (name, old_at, new_at)
}
