// Figures as publishers write them, such as "41,000", "7.1%" or "5.2 [p]". Each is rewritten as a
// plain number, so what's drawn and what's compared come from the same text.
import json { Json }
import unicode

// `point` and `comma` name the decimal mark.
pub type Notation = plain | point | comma

pub table Unit | symbol: Str {
  percent      | "%"
  pound        | "£"
  dollar       | "$"
  euro         | "€"
}

pub Unit is Json {
  percent as "%"
  pound as "£"
  dollar as "$"
  euro as "€"
}

pub data Rewritten { plain: Text, unit: Unit? }

pub fn Notation.without_flags(self, cell: Str) -> Str {
  if self is :plain { return cell }

  var rest = cell
  while rest.strip_suffix("]") is some(open) {
    (before, some(flag)) = open.cut_last('[') else break
    if flag.has(']') { break }
    rest = unicode.trim(before)
  }

  rest
}

// Returns the cell with no flags, unit or grouping, and with a decimal point. It's none if the
// marks are out of place, and the rest is for `number.read` to judge.
pub fn Notation.rewrite(self, cell: Str) -> Rewritten? {
  if self is :plain { return Rewritten { plain: cell, unit: none } }

  (decimal, grouping): (Ascii, Ascii) = if self is :point { ('.', ',') } else { (',', '.') }
  (sign, unsigned) = split_sign(@without_flags(cell))
  (digits, unit) = split_unit(unsigned)
  (whole, rest) = unicode.split_prefix_where(digits, c => c != Char(decimal) and c is not 'e' | 'E')
  if rest.has(grouping) { return none }
  Rewritten { plain: "{sign}{try ungrouped(whole, grouping)}{rest.replace(",", ".")}", unit }
}

fn split_sign(text: Str) -> (Str, Str) {
  size = if text.first_chars(1) is "-" | "−" | "+" { text.first_chars(1).size } else { 0 }
  (text[..size], text[size..])
}

// Takes one unit off either end, along with a space beside it.
fn split_unit(text: Str) -> (Str, Unit?) {
  for unit in Unit.all {
    if text.strip_prefix(unit.symbol) is some(rest) {
      (gap, digits) = unicode.split_prefix_where(rest, is_gap)
      return (if gap.char_count() == 1 { digits } else { rest }, unit)
    }

    if text.strip_suffix(unit.symbol) is some(rest) {
      (digits, gap) = unicode.split_suffix_where(rest, is_gap)
      return (if gap.char_count() == 1 { digits } else { rest }, unit)
    }
  }

  (text, none)
}

// The first group can't start with 0, since "0,123" is surely a decimal in the other notation.
fn ungrouped(whole: Str, mark: Ascii) -> Text? {
  if is_digits(whole) { return whole }

  groups = if whole.has(mark) {
    whole.split(mark).list()
  } else {
    unicode.split_where(whole, is_gap)
  }

  is_grouped = 1 <= groups[0].size <= 3
    and not groups[0].starts_with("0")
    and groups[1..].all(group => group.size == 3)
    and groups.all(is_digits)
  if is_grouped { groups.join("") } else { none }
}

fn is_digits(text: Str) -> Bool { text.bytes.all(b => b.is_digit()) }

// A space of any width, including a no-break one, but not a tab or a line break.
fn is_gap(c: Char) -> Bool { unicode.category(c) is :space_separator }
