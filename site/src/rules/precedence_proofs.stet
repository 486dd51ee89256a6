// Why the order of precedence depends on nothing but the lots' own details.
part of precedence

spec fn details(lot: Lot) -> Lot { Lot { ..lot, id: 0, code: "" } }

// However the same lots are typed, they're put in the same order. Only those that differ in nothing
// but their lot numbers may swap.
pub proof fn same_order_however_typed(one: [Lot], other: [Lot], calendar: Calendar) {
  require is_permutation(one.map(details), other.map(details))
  claim if in_order(one, calendar) returns first {
    if in_order(other, calendar) returns second { first.map(details) == second.map(details) }
  }

  if in_order(one, calendar) returns first {
    if in_order(other, calendar) returns second {
      permutation_map(first, one, details)
      permutation_map(second, other, details)
      prove is_permutation(first.map(details), second.map(details))
      details_are_ranked(first, calendar)
      details_are_ranked(second, calendar)
      has_one_order(first.map(details), second.map(details), calendar)
    }
  }
}

spec fn is_ranked(lots: [Lot], calendar: Calendar) -> Bool {
  every at in 1..lots.size { rank(lots[at - 1], calendar) <= rank(lots[at], calendar) }
}

proof fn details_are_ranked(lots: [Lot], calendar: Calendar) {
  require is_ranked(lots, calendar)
  claim is_ranked(lots.map(details), calendar)
}

proof fn has_one_order(a: [Lot], b: [Lot], calendar: Calendar) {
  require is_permutation(a, b) and is_ranked(a, calendar) and is_ranked(b, calendar)
  require every lot in b { lot == details(lot) }
  claim a == b

  permutation_sorted(a, b, (x, y) => rank(x, calendar) < rank(y, calendar))
}
