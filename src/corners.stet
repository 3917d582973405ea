// The shape of a trade. Its corners are where two schools meet two categories:
//
//                    own category   other category
//     own school          +1              -1
//     other school        -1              +1
//
// With all four, no total changes. With no other category, the schools' totals do, and with no
// other school, the Total row does. A corner that's 0 in some table is left out there, and the
// totals change to match.

// The rows that a trade can change in a table, and likewise the columns.
pub type Line = own | other | total

// Some of the corners, with a bit for each.
pub type Mask = u8

pub table Corner | row: Line | column: Line | sign: Int | bit: Mask {
  own_count      | :own      | :own         | 1         | 0b0001
  own_second     | :own      | :other       | -1        | 0b0010
  partner_count  | :other    | :own         | -1        | 0b0100
  partner_second | :other    | :other       | 1         | 0b1000
}

pub fn Corner.is_in(self, mask: Mask) -> Bool { (mask & @bit) != 0 }

pub fn first_in(mask: Mask) -> Corner? { Corner.all.first_where(corner => corner.is_in(mask)) }

// How far one of a table's cells moves.
pub data Effect { row: Line, column: Line, amount: Int }

fn Corner.counts_toward(self, row: Line, column: Line) -> Bool {
  (row == @row or row == :total) and (column == @column or column == :total)
}

fn list_effects(mask: Mask) -> List<Effect> {
  shifted = Corner.all.filter(corner => corner.is_in(mask))
  var found = List<Effect>()
  for row in Line.all {
    for column in Line.all {
      amount =
        shifted.sum(corner => if corner.counts_toward(row, column) { corner.sign } else { 0 })
      if amount != 0 { found.push(Effect { row, column, amount }) }
    }
  }

  found
}

const effects_by_mask = List.filled_by(1 << Corner.all.size, mask => list_effects(Mask(mask)))

// The cells that move if these corners do, totals included, row by row.
pub fn effects_of(mask: Mask) -> [Effect] { effects_by_mask[mask] }
