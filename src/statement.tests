// Payment n is made at second n, for n cents.
type Number = Int where 1 <= it <= 8

fn numbered(n: Number) -> PaymentId {
  PaymentId { at: Moment.from_seconds(n), serial: "T1", reference: "p{n}" }
}

fn owed_for(numbers: [Number]) -> Owed { Map.of(numbers, n => (numbered(n), Int(n))) }

// The last statement's lines, if each was drawn up when the shop was owed for these payments. Its
// period starts at second 5.
fn last_lines(history: List<List<Number>>) -> List<(Kind, Int)> {
  var earlier = List<Line>(), lines = List<Line>()
  for i, numbers in history {
    lines =
      lines_for(owed_for(numbers), earlier, if i == 0 { none } else { Moment.from_seconds(5) })
    earlier.extend(lines)
  }

  lines.map(line => (line.kind, line.cents))
}

test last_lines {
  [[]]                => []
  [[2, 1]]            => [(:payment, 1), (:payment, 2)]
  [[1], [1]]          => []
  [[1], [5, 4, 1]]    => [(:late, 4), (:payment, 5)]
  [[1, 3], [6, 2, 3]] => [(:taken_back, -1), (:late, 2), (:payment, 6)]
  [[1], [], []]       => []
  [[1], [], [1]]      => [(:late, 1)]
  [[1], [], [1], []]  => [(:taken_back, -1)]
}

test "lines go by time, then serial number, then reference" {
  payments = [
    (0, "T2", "z"),
    (1, "T1", "p10"),
    (1, "T1", "p2"),
    (1, "T10", "a"),
    (1, "T2", "a"),
  ].map(((micros, serial, reference)) => {
    PaymentId { at: Moment.epoch() + 1us * micros, serial, reference }
  })

  owed = Map.of(payments.reversed(), payment => (payment, 100))
  expect lines_for(owed, [], none).map(line => line.payment) == payments
}

fn amounts(lines: List<(Kind, Int)>, earlier_debt: Int) -> (Int, Int, Int, Int) {
  it = amounts_of(
    lines.map(((kind, cents)) => Line { kind, payment: numbered(1), cents }),
    earlier_debt,
  )

  (it.payments_cents, it.adjustments_cents, it.payable_cents, it.debt_cents)
}

test amounts {
  [], 0                                 => (0, 0, 0, 0)
  [], 9                                 => (0, 0, 0, 9)
  [(:payment, 4), (:late, 3)], 0        => (4, 3, 7, 0)
  [(:payment, 4), (:late, 3)], 7        => (4, 3, 0, 0)
  [(:payment, 4), (:payment, 3)], 2     => (7, 0, 5, 0)
  [(:payment, 4), (:taken_back, -5)], 2 => (4, -5, 0, 3)
}

test "however what's owed changes, the statements add up to it" (history: List<List<Number>>) {
  var earlier = List<Line>(), paid = 0, debt = 0
  for numbers in history {
    lines = lines_for(owed_for(numbers), earlier, Moment.from_seconds(5))
    issued = amounts_of(lines, debt)
    earlier.extend(lines)
    paid += issued.payable_cents
    debt = issued.debt_cents
    expect paid - debt == Set.of(numbers).keys().sum(n => Int(n))
  }
}
