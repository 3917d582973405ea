fn moved_by(shifted: [Corner]) -> List<(Line, Line, Int)> {
  effects = effects_of(Mask(shifted.sum(corner => corner.bit)))
  effects.map(effect => (effect.row, effect.column, effect.amount))
}

test "all four corners change no total" {
  expect moved_by(Corner.all)
    == [(:own, :own, 1), (:own, :other, -1), (:other, :own, -1), (:other, :other, 1)]
}

test "one category changes the schools' totals, and one school the Total row" {
  expect moved_by([:own_count, :partner_count])
    == [(:own, :own, 1), (:own, :total, 1), (:other, :own, -1), (:other, :total, -1)]
  expect moved_by([:own_count, :own_second])
    == [(:own, :own, 1), (:own, :other, -1), (:total, :own, 1), (:total, :other, -1)]
}

test "opposite corners move the grand total by two" {
  expect moved_by([:own_count, :partner_second]).last() == (:total, :total, 2)
}
