// A shop's monthly statement, and how its lines and amounts are worked out.
import json { Json }

// A serial number and a reference name a payment. Its time comes first, since lines go in this
// order.
pub data PaymentId { at: Moment, serial: Text, reference: Text }
pub PaymentId is Ordered

// The cents that a shop is owed for each of its payments.
pub type Owed = Map<PaymentId, Int>

pub type Kind = payment | late | taken_back
pub Kind is Json

pub data Line { kind: Kind, payment: PaymentId, cents: Int }

spec fn total(lines: [Line]) -> Int { lines.sum(line => line.cents) }

spec fn credited(lines: [Line], payment: PaymentId) -> Int {
  lines.sum(line => if line.payment == payment { line.cents } else { 0 })
}

// The lines that take a shop from what its earlier ones credited to what it's owed. `since` is the
// start of the period, or none for its first statement.
pub fn lines_for(take owed: Owed, earlier: [Line], since: Moment?) -> List<Line> {
  // No payment is lost or counted twice.
  claim every payment: PaymentId {
    credited(earlier, payment) + credited(result, payment) == ((old owed).get(payment) else 0)
  }

  claim total(earlier) + total(result) == (old owed).values().sum()
  claim every i in 1..result.size { result[i - 1].payment < result[i].payment }
  claim every line in result {
    is_before = since is some(start) and line.payment.at < start
    match line.kind {
      :payment => line.cents > 0 and not is_before
      :late => line.cents > 0 and is_before
      :taken_back => line.cents < 0
    }
  }

  due = unsettled(owed, earlier)
  entries = due.entry_list()
  var lines = List<Line>()
  for done, entry in entries {
    invariant total(lines) == entries[..done].sum(it => it.value)
    invariant every other: PaymentId {
      credited(lines, other)
        == if entries[..done].any(it => it.key == other) { due.get(other) else 0 } else { 0 }
    }

    invariant every line in lines { entries[..done].any(it => it.key == line.payment) }
    invariant every i in 0..lines.size {
      every j in 0..i { lines[j].payment != lines[i].payment }
    }

    (payment, cents) = (entry.key, entry.value)
    if cents != 0 {
      lines.push(Line { kind: kind_of(payment, cents, since), payment, cents })
    }
  }

  lines.sort_with((a, b) => a.payment < b.payment)
  lines
}

// What's owed for each payment, less what stands credited for it.
fn unsettled(take owed: Owed, earlier: [Line]) -> Map<PaymentId, Int> {
  claim every payment: PaymentId {
    (result.get(payment) else 0) == ((old owed).get(payment) else 0) - credited(earlier, payment)
  }

  claim result.values().sum() == (old owed).values().sum() - total(earlier)

  var due = owed
  for done, line in earlier {
    invariant every payment: PaymentId {
      (due.get(payment) else 0)
        == ((old owed).get(payment) else 0) - credited(earlier[..done], payment)
    }

    invariant due.values().sum() == (old owed).values().sum() - total(earlier[..done])

    due.get_or_insert(line.payment, 0) -= line.cents
  }

  due
}

fn kind_of(payment: PaymentId, cents: Int, since: Moment?) -> Kind {
  if cents < 0 { return :taken_back }
  if since is some(start) and payment.at < start { :late } else { :payment }
}

pub data Amounts {
  payments_cents: Int,
  adjustments_cents: Int,
  payable_cents: Int,
  debt_cents: Int,
}

// It has the shop's name and SIRET as they were when it was issued.
pub data Statement { name: Text, siret: Text, issued_at: Moment, amounts: Amounts }

pub fn amounts_of(lines: [Line], earlier_debt: Int) -> Amounts {
  claim result.payments_cents == total(lines.filter(line => line.kind == :payment))
  claim result.payments_cents + result.adjustments_cents == total(lines)
  claim result.payable_cents - result.debt_cents == total(lines) - earlier_debt
  claim min(result.payable_cents, result.debt_cents) == 0

  payments_cents = lines.sum(line => if line.kind == :payment { line.cents } else { 0 })
  adjustments_cents = lines.sum(line => if line.kind == :payment { 0 } else { line.cents })
  balance = payments_cents + adjustments_cents - earlier_debt
  Amounts {
    payments_cents,
    adjustments_cents,
    payable_cents: max(balance, 0),
    debt_cents: max(-balance, 0),
  }
}

// If a shop's statements paid it `paid` and left this debt, which is what their lines come to, then
// the next one brings both to exactly what it's owed. Before its first, all three are 0.
pub proof fn statements_add_up(owed: Owed, earlier: [Line], since: Moment?, paid: Int, debt: Int) {
  require paid - debt == total(earlier)

  claim if lines_for(owed, earlier, since) returns lines and amounts_of(lines, debt) returns next {
    paid + next.payable_cents - next.debt_cents == owed.values().sum()
      and total(earlier + lines) == owed.values().sum()
  }
}
