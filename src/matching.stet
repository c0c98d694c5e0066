// Which row and column of a new table stands for each of an old table's.
import json { Json }
import ./grid { Grid }
import ./renames { SharedRow }
import ./spelling { fold, is_spelling }

// A row's name is its key.
pub type Basis = name | values | hand
pub data Match { to: Text, by: Basis }

// Matches, under their old names.
pub type Pairs { pub readonly matches: Map<Text, Match> = Map(), taken: Set<Text> = Set() }
  claim every _, found in @matches { @taken.has(found.to) }
  claim every name in @taken {
    any _, found in @matches { found.to == name }
  }

  // Two rows or columns never become one.
  claim every a, first in @matches {
    every b, second in @matches {
      if first.to == second.to { a == b }
    }
  }

// The first match for a name wins, on either side, so add the surest first.
fn Pairs.offer(edit self, from: Str, to: Str, by: Basis) {
  if @matches.has(from) or @taken.has(to) { return }
  @matches[from] = Match { to, by }
  @taken.add(to)
}

pub fn Pairs.target(self, from: Str) -> Str? { @matches.get(from)?.to }

// Whether a name in the new table stands for nothing in the old.
pub fn Pairs.is_new(self, name: Str) -> Bool {
  claim result == every _, found in @matches { found.to != name }

  not @taken.has(name)
}

pub data Rename { from: Text, to: Text, by: Basis }

pub fn Pairs.renames_among(self, old_names: [Text]) -> List<Rename> {
  claim @are_renames(result, old_names)

  Set.of(old_names).keys().filter_map(from => {
    found = try @matches.get(from)
    if found.to == from { none } else { Rename { from, to: found.to, by: found.by } }
  })
}

// Each of those names that has changed is listed, and all that's listed is such a change.
pub spec fn Pairs.are_renames(self, listed: [Rename], old_names: [Text]) -> Bool {
  (every name in old_names {
    if @matches.get(name) is some(found) and found.to != name {
      any rename in listed { rename.from == name }
    }
  })
    and (every rename in listed {
      old_names.has(rename.from)
        and rename.to != rename.from
        and @matches.get(rename.from) is some(found)
        and found.to == rename.to
        and found.by == rename.by
    })
}

spec fn Pairs.keeps(self, earlier: Pairs) -> Bool {
  every name, found in earlier.matches { @matches.get(name) == some(found) }
}

// No earlier match has changed, and each new one is between those names.
spec fn Pairs.adds_to(self, earlier: Pairs, old_names: [Text], new_names: [Text]) -> Bool {
  @keeps(earlier) and every name, found in @matches {
    earlier.matches.has(name) or (old_names.has(name) and new_names.has(found.to))
  }
}

spec fn Pairs.links(self, old_names: [Text], new_names: [Text]) -> Bool {
  every name, found in @matches { old_names.has(name) and new_names.has(found.to) }
}

// A correction may be older than the table, so it points to a name however that's now spelled.
spec fn points_to(correction: Text?, name: Str) -> Bool {
  correction is some(said) and is_spelling(said, name)
}

// A row only counts as matched by hand if a correction says so.
spec fn is_row_match(key: Text, found: Match, corrections: Map<Text, Text>) -> Bool {
  if found.by is :hand {
    points_to(corrections.get(key), found.to)
  } else {
    is_spelling(key, found.to)
  }
}

// A corrected column goes where the reporter said, or nowhere.
spec fn Pairs.obeys(self, corrections: Map<Text, Text?>) -> Bool {
  every name, found in @matches {
    if corrections.get(name) is some(correction) { points_to(correction, found.to) }
  }
}

// Any other column whose name is still there keeps it, unless a correction gave that name away.
spec fn Pairs.keeps_names(self, before: Grid, after: Grid, corrections: Map<Text, Text?>) -> Bool {
  every name in before.columns {
    if after.columns.has(name) and not corrections.has(name) {
      @target(name) == some(name)
        or any _, correction in corrections { points_to(correction, name) }
    }
  }
}

// What a reporter says an old table's rows and columns are now called. None means that a column is
// gone, whatever seems to match it.
pub data Corrections is Json { rows: Map<Text, Text> = Map(), columns: Map<Text, Text?> = Map() }

pub type Matching { pub readonly rows: Pairs, pub readonly columns: Pairs }

pub fn between(before: Grid, after: Grid, corrections: Corrections) -> Matching {
  claim every key: Text {
    if before.rows.has(key) and after.rows.has(key) { result.rows.target(key) == some(key) }
  }

  // No row is matched by its position or its values.
  claim every key, found in result.rows.matches { is_row_match(key, found, corrections.rows) }

  // A match is between something that the old table has and something that the new one has.
  claim result.rows.links(before.rows.keys(), after.rows.keys())
  claim result.columns.links(before.columns, after.columns)

  claim result.columns.obeys(corrections.columns)
  claim result.columns.keeps_names(before, after, corrections.columns)

  rows = match_rows(before, after, corrections.rows)
  columns = match_columns(before, after, corrections.columns, rows)
  Matching { rows, columns }
}

// Keys come before corrections, so that nobody can move a note off a row that's still there.
fn match_rows(before: Grid, after: Grid, corrections: Map<Text, Text>) -> Pairs {
  // A row whose key is in the new table goes to that key, wherever it is.
  claim every key: Text {
    if before.rows.has(key) and after.rows.has(key) { result.target(key) == some(key) }
  }

  claim result.links(before.rows.keys(), after.rows.keys())

  // No row is matched by its position or its values.
  claim every key, found in result.matches { is_row_match(key, found, corrections) }

  var pairs = same_keys(before, after)
  lost = before.rows.keys().filter(key => not after.rows.has(key))
  gained = after.rows.keys().filter(key => not before.rows.has(key))
  offer_respellings(edit pairs, lost, gained)
  offer_corrections(edit pairs, corrections, before, gained)
  pairs
}

fn same_keys(before: Grid, after: Grid) -> Pairs {
  claim every key: Text {
    result.matches.has(key) == (before.rows.has(key) and after.rows.has(key))
  }

  claim every key, found in result.matches { found.to == key and found.by is :name }

  var pairs = Pairs {}
  for key, _ in before.rows {
    invariant every name: Text { pairs.taken.has(name) == pairs.matches.has(name) }
    invariant every name: Text {
      pairs.matches.has(name)
        == (before.rows.has(name) and after.rows.has(name) and not _rest.has(name))
    }

    if after.rows.has(key) { pairs.offer(key, key, :name) }
  }

  pairs
}

fn offer_respellings(edit pairs: Pairs, old_names: [Text], new_names: [Text]) {
  claim pairs.adds_to(old pairs, old_names, new_names)
  claim every name, found in pairs.matches {
    (old pairs).matches.has(name) or (found.by is :name and is_spelling(name, found.to))
  }

  spellings = by_folded(new_names)
  for name in old_names {
    if spellings.get(fold(name)) is some(to) { pairs.offer(name, to, :name) }
  }
}

fn by_folded(names: [Text]) -> Map<Text, Text> { Map.of(names, name => (fold(name), copy name)) }

fn offer_corrections(
  edit pairs: Pairs,
  corrections: Map<Text, Text>,
  before: Grid,
  new_keys: [Text],
) {
  claim pairs.adds_to(old pairs, before.rows.keys(), new_keys)
  claim every key, found in pairs.matches {
    (old pairs).matches.has(key)
      or (found.by is :hand and points_to(corrections.get(key), found.to))
  }

  spellings = by_folded(new_keys)
  for from, said in corrections {
    if before.rows.has(from) and spellings.get(fold(said)) is some(to) {
      pairs.offer(from, to, :hand)
    }
  }
}

// Corrections come first here, since a name may have been reused for another measure. For the same
// reason, a corrected column is left unmatched if a later table drops the one that it was given.
fn match_columns(before: Grid, after: Grid, corrections: Map<Text, Text?>, rows: Pairs) -> Pairs {
  claim result.links(before.columns, after.columns)
  claim result.obeys(corrections) and result.keeps_names(before, after, corrections)

  var pairs = corrected_columns(before, after, corrections)
  uncorrected = before.columns.filter(name => not corrections.has(name))
  offer_same_names(edit pairs, uncorrected, after.columns)
  offer_respellings(edit pairs, uncorrected, after.columns)

  lost = positions(before, name => uncorrected.has(name) and not pairs.matches.has(name))
  gained = positions(after, name => not pairs.taken.has(name))
  shared = rows.matches.map((key, found) => SharedRow {
    before: before.rows[key],
    after: after.rows[found.to],
  })

  prove every column in lost { uncorrected.has(column.0) }
  prove pairs.links(before.columns, after.columns)
  offer_renames(edit pairs, lost, gained, shared)
  pairs
}

fn corrected_columns(before: Grid, after: Grid, corrections: Map<Text, Text?>) -> Pairs {
  claim result.links(before.columns, after.columns)
  claim every name, found in result.matches {
    corrections.get(name) is some(correction) and points_to(correction, found.to)
  }

  claim every name in result.taken {
    any _, correction in corrections { points_to(correction, name) }
  }

  spellings = by_folded(after.columns)
  var pairs = Pairs {}
  for from, correction in corrections {
    if correction is some(said)
        and before.columns.has(from)
        and spellings.get(fold(said)) is some(to) {
      pairs.offer(from, to, :hand)
    }
  }

  pairs
}

fn offer_same_names(edit pairs: Pairs, old_names: [Text], new_names: [Text]) {
  proved require every name in old_names { not pairs.matches.has(name) }
  claim pairs.adds_to(old pairs, old_names, new_names)
  claim every name in old_names {
    if new_names.has(name) and not (old pairs).taken.has(name) { pairs.target(name) == some(name) }
  }

  for at, name in old_names {
    invariant pairs.adds_to(old pairs, old_names, new_names)
    invariant every key, found in pairs.matches { (old pairs).matches.has(key) or found.to == key }
    invariant every key in pairs.taken {
      (old pairs).taken.has(key) or pairs.target(key) == some(key)
    }

    invariant every key in old_names[..at] {
      if new_names.has(key) and not (old pairs).taken.has(key) { pairs.target(key) == some(key) }
    }

    if new_names.has(name) { pairs.offer(name, name, :name) }
  }
}

fn offer_renames(edit pairs: Pairs, lost: [(Text, Int)], gained: [(Text, Int)], rows: [SharedRow]) {
  claim pairs.keeps(old pairs)
  claim every name, found in pairs.matches {
    (old pairs).matches.has(name)
      or ((any column in lost { column.0 == name })
        and (any column in gained { column.0 == found.to }))
  }

  for (from, to) in renames.find(lost, gained, rows) { pairs.offer(from, to, :values) }
}

fn positions(data: Grid, is_wanted: pure fn(Text) -> Bool) -> List<(Text, Int)> {
  claim every column in result { data.columns.has(column.0) and is_wanted(column.0) }

  var found = List<(Text, Int)>()
  for at, name in data.columns {
    if is_wanted(name) { found.push((name, at)) }
  }

  found
}
