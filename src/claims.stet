// What a chart's words say about its figures, such as that a region's rate is the highest.
import big
import json { Json }
import ./grid { Grid, Value }
import ./number { Number }
import ./selection { Selection }

// A number that's printed as it was written.
pub type Figure { written: Text, pub readonly number: Number }

pub Figure is Shown {
  fn text(self) -> Text { @written }
}

pub Figure is FromText {
  is_number = true
  misfit = "must be a plain number"
  fn read(text: Str) -> Figure? { Figure { written: text, number: try number.read(text) } }
}

pub type Relation =
  | highest
  | lowest
  | above_average
  | below_average
  | above(Figure)
  | below(Figure)
  | equals(Figure)

pub table compares_rows(relation: Relation) -> Bool {
  :highest or :lowest or :above_average or :below_average => true
  :above(_) or :below(_) or :equals(_)                    => false
}

pub data Claim { row: Text, column: Text, relation: Relation }
pub Claim is Json { relation as "is" }

// Rows are compared with the others that the chart shows. Blank cells are left out, but a cell
// such as "1,234" or "<5" could be any size, so nothing that's compared with it holds.
pub fn Claim.holds(self, data: Grid, shown: Selection) -> Bool {
  claim result == is_true(self, data, shown)

  at = data.columns.find(@column) else return false
  cells = data.rows.get(@row) else return false
  :number(own) = cells[at].value else return false
  @relation.holds(own, rivals(data, shown, @row, at))
}

fn Relation.holds(self, own: Number, others: [Value]) -> Bool {
  claim result == stands(self, own.units.value(), others)

  match self {
    :highest => compares_with_each(own, others, 1)
    :lowest => compares_with_each(own, others, -1)
    :above_average => compare_with_mean(own, others) == 1
    :below_average => compare_with_mean(own, others) == -1
    :above(figure) => own.units.compare(figure.number.units) > 0
    :below(figure) => own.units.compare(figure.number.units) < 0
    :equals(figure) => own.units.compare(figure.number.units) == 0
  }
}

// The column's value in each row, with a blank for the claim's own row and those that aren't shown.
fn rivals(data: Grid, shown: Selection, row: Str, at: Size) -> List<Value> {
  require at < data.columns.size
  claim result == others_in(data, shown, row, at)

  data.rows.map((key, cells) => if key != row and shown.has(key) {
    cells[at].value
  } else {
    :blank
  })
}

fn compares_with_each(own: Number, others: [Value], sign: Int) -> Bool {
  others.all(other => match other {
    :blank => true
    :number(figure) => own.units.compare(figure.units) == sign
    :words => false
  })
}

// Returns the sign of `own` minus the mean, or none if there are words. That's the sign of its
// total lead over the others, so nothing is divided or rounded.
fn compare_with_mean(own: Number, others: [Value]) -> Int? {
  claim (result is none) == any other in others { other is :words }
  claim if result is some(sign) {
    lead = own.units.value() * others.count(other => other is :number(_)) - others.sum(amount)
    (sign == 1) == (lead > 0) and (sign == -1) == (lead < 0)
  }

  var total = big.Integer.from_int(0), count = 0
  for at, other in others {
    invariant total.value() == others[..at].sum(amount)
    invariant count == others[..at].count(earlier => earlier is :number(_))

    match other {
      :blank => {}
      :number(figure) => {
        total = total.add(figure.units)
        count += 1
      }
      :words => return none
    }
  }

  own.units.mul_int(count).compare(total)
}

// ## What the claims mean

pub spec fn is_true(said: Claim, data: Grid, shown: Selection) -> Bool {
  at = data.columns.find(said.column) else return false
  cells = data.rows.get(said.row) else return false
  :number(figure) = cells[at].value else return false
  stands(said.relation, figure.units.value(), others_in(data, shown, said.row, at))
}

spec fn others_in(data: Grid, shown: Selection, row: Str, at: Int) -> [Value] {
  data.rows.entry_list().map(other => {
    if other.key == row or not shown.has(other.key) { return :blank }
    other.value.get(at)?.value else :blank
  })
}

spec fn stands(relation: Relation, own: Int, others: [Value]) -> Bool {
  is_comparable = every other in others { other is not :words }
  count = 1 + others.count(other => other is :number(_))
  total = own + others.sum(amount)
  match relation {
    :highest => is_comparable and every other in others { other is :blank or amount(other) < own }
    :lowest => is_comparable and every other in others { other is :blank or amount(other) > own }
    :above_average => is_comparable and own * count > total
    :below_average => is_comparable and own * count < total
    :above(bound) => own > bound.number.units.value()
    :below(bound) => own < bound.number.units.value()
    :equals(bound) => own == bound.number.units.value()
  }
}

spec fn amount(value: Value) -> Int {
  if value is :number(figure) { figure.units.value() } else { 0 }
}

// Two rows are never both called the highest, or both the lowest.
pub proof fn only_one_row_leads(a: Claim, b: Claim, data: Grid, shown: Selection) {
  require a.column == b.column and shown.has(a.row) and shown.has(b.row)
  require (a.relation is :highest and b.relation is :highest)
    or (a.relation is :lowest and b.relation is :lowest)
  claim if is_true(a, data, shown) and is_true(b, data, shown) { a.row == b.row }
}
