// What a chart draws and says. It names rows by key and columns by name.
import json { Json }
import ./claims { Claim }
import ./grid
import ./selection { Selection }

pub type Kind = bar | line | scatter | map
pub type Highlight = row(Text) | column(Text)

// A note on one cell. "{value}" in its text stands for what the cell holds.
pub data Annotation { row: Text, column: Text, text: Text }

pub type Series = List<Text> where 1 <= it.size <= grid.max_columns
pub type Annotations = List<Annotation> where it.size <= 500
pub type Claims = List<Claim> where it.size <= 50

// `series` has the columns to plot. Each row is labeled by its cell in `label`, or else its key.
pub data Definition is Json {
  kind: Kind,
  series: Series,
  label: Text? = none,
  rows: Selection = :all,
  highlights: List<Highlight> = [],
  annotations: Annotations = [],
  claims: Claims = [],
}

// The keys of the rows that are highlighted, annotated or the subject of a claim.
pub fn Definition.marked_rows(self) -> List<Text> {
  claim every key: Text { result.has(key) == @marks_row(key) }

  @highlights.filter_map(highlight => if highlight is :row(key) { some(key) } else { none })
    + @annotations.map(note => note.row)
    + @claims.map(said => said.row)
}

pub fn Definition.named_rows(self) -> List<Text> {
  claim every key: Text { result.has(key) == @names_row(key) }

  match @rows {
    :all => @marked_rows()
    :only(keys) | :except(keys) => keys.keys() + @marked_rows()
  }
}

pub fn Definition.named_columns(self) -> List<Text> {
  claim every name: Text { result.has(name) == @names_column(name) }

  var names: List<Text> = @series
  if @label is some(name) { names.push(name) }
  names
    + @highlights.filter_map(highlight => if highlight is :column(name) {
      some(name)
    } else {
      none
    })
    + @annotations.map(note => note.column)
    + @claims.map(said => said.column)
}

// The columns that are plotted, annotated or the subject of a claim.
pub fn Definition.measured_columns(self) -> List<Text> {
  claim every name: Text { result.has(name) == @measures_column(name) }

  @series + @annotations.map(note => note.column) + @claims.map(said => said.column)
}

// The columns in which a claim compares its row with the others.
pub fn Definition.compared_columns(self) -> List<Text> {
  claim every name: Text { result.has(name) == @compares_column(name) }

  @claims.filter(said => claims.compares_rows(said.relation)).map(said => said.column)
}

// ## What a definition points to

pub spec fn Definition.marks_row(self, key: Text) -> Bool {
  (any highlight in @highlights { highlight is :row(marked) and marked == key })
    or (any note in @annotations { note.row == key })
    or (any said in @claims { said.row == key })
}

pub spec fn Definition.names_row(self, key: Text) -> Bool {
  @marks_row(key)
    or (@rows is :only(shown) and shown.has(key))
    or (@rows is :except(hidden) and hidden.has(key))
}

pub spec fn Definition.names_column(self, name: Text) -> Bool {
  @series.has(name)
    or (@label is some(label) and label == name)
    or (any highlight in @highlights { highlight is :column(marked) and marked == name })
    or (any note in @annotations { note.column == name })
    or (any said in @claims { said.column == name })
}

pub spec fn Definition.measures_column(self, name: Text) -> Bool {
  @series.has(name)
    or (any note in @annotations { note.column == name })
    or (any said in @claims { said.column == name })
}

pub spec fn Definition.compares_column(self, name: Text) -> Bool {
  any said in @claims { said.column == name and claims.compares_rows(said.relation) }
}
