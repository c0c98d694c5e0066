// Holds back a line chart whose rows come in another order, with `order_changed`.
//
// A line joins its points in the table's order, so a file that's sorted another way redraws it.
import ../definition { Definition }
import ../fit { Problem }
import ../moving { is_safe_move }
import ../replacement { Replacement }

pub fn problems(chart: Definition, tables: Replacement) -> List<Problem> {
  claim result.is_empty() == keeps_its_order(chart, tables)

  if chart.kind is not :line { return [] }
  new_places = tables.before.rows.map((key, _) => {
    if not chart.rows.has(key) { return none }
    tables.after.rows.position(try tables.matches.rows.target(key))
      else panic("a match is in the new table")
  })

  if is_rising(new_places) { [] } else { [:order_changed] }
}

fn is_rising(places: [Int?]) -> Bool {
  claim result == every later in 0..places.size {
    every earlier in 0..later {
      if places[earlier] is some(left) and places[later] is some(right) { left < right }
    }
  }

  var last: Int? = none
  for place in places {
    right = place else continue
    if last is some(left) and left >= right { return false }
    last = right
  }

  true
}

// ## The rule

// No two rows that a line shows on its old table have their matches in the opposite order.
pub spec fn keeps_its_order(chart: Definition, tables: Replacement) -> Bool {
  chart.kind is not :line or every later in 0..tables.before.rows.size {
    every earlier in 0..later {
      (first, second) = (tables.before.rows.key_at(earlier), tables.before.rows.key_at(later))
      if chart.rows.has(first) and chart.rows.has(second) { stays_before(first, second, tables) }
    }
  }
}

spec fn stays_before(first: Text, second: Text, tables: Replacement) -> Bool {
  one = tables.matches.rows.target(first) else return true
  other = tables.matches.rows.target(second) else return true
  tables.after.rows.position(one) is some(left)
    and tables.after.rows.position(other) is some(right)
    and left < right
}

// ## What follows from it

// An update never reorders a line's points: of two that are still there, the earlier one is still
// the earlier. A drawing has its rows in the table's order.
pub proof fn a_line_keeps_its_order(
  chart: Definition,
  moved: Definition,
  tables: Replacement,
  earlier: Size,
  later: Size,
) {
  require chart.kind is :line and is_safe_move(chart, moved, tables)
  require earlier < later < tables.before.rows.size
  require chart.rows.has(tables.before.rows.key_at(earlier))
    and chart.rows.has(tables.before.rows.key_at(later))
  claim if tables.matches.rows.target(tables.before.rows.key_at(earlier)) is some(first)
      and tables.matches.rows.target(tables.before.rows.key_at(later)) is some(second) {
    tables.after.rows.position(first) is some(left)
      and tables.after.rows.position(second) is some(right)
      and left < right
  }
}
