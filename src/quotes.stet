// What a problem or a changed value shows of a cell. A cell has no size limit, and one reply may
// quote it many times.
import ./grid { Cell }

const max_quoted_chars = 200

// There's room for an ellipsis.
pub type Quote = Text where it.char_count() <= max_quoted_chars + 1

pub fn quote(cell: Cell) -> Quote {
  claim is_quote_of(result, cell)

  start = cell.text.first_chars(max_quoted_chars)
  if start.size == cell.text.size { start } else { "{start}…" }
}

// A cell of up to 200 characters is quoted whole, and a longer one by its first 200 and "…".
pub spec fn is_quote_of(shown: Text, cell: Cell) -> Bool {
  if cell.text.char_count() <= 200 { return shown == cell.text }
  shown.strip_suffix("…") is some(start)
    and start.char_count() == 200
    and cell.text.starts_with(start)
}
