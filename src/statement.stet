// A shop's monthly statement, and how its lines and amounts are worked out.
import json { Json }

// A serial number and a reference name a payment. Its time comes first, since lines go in this
// order.
pub data PaymentId { at: Moment, serial: Text, reference: Text }
pub PaymentId is Ordered

// The cents that a shop is owed for each of its payments.
pub type Owed = Map<PaymentId, Int>

pub type Kind = payment | late | taken_back
pub Kind is Json

pub data Line { kind: Kind, payment: PaymentId, cents: Int }

// The lines that take a shop from what its earlier ones credited to what it's owed. `since` is the
// start of the period, or none for its first statement.
pub fn lines_for(take owed: Owed, earlier: [Line], since: Moment?) -> List<Line> {
  var unsettled = owed
  for line in earlier { unsettled.get_or_insert(line.payment, 0) -= line.cents }

  var lines = List<Line>()
  for payment, cents in unsettled {
    if cents != 0 {
      lines.push(Line { kind: kind_of(payment, cents, since), payment, cents })
    }
  }

  lines.sort_with((a, b) => a.payment < b.payment)
  lines
}

fn kind_of(payment: PaymentId, cents: Int, since: Moment?) -> Kind {
  if cents < 0 { return :taken_back }
  if since is some(start) and payment.at < start { :late } else { :payment }
}

pub data Amounts {
  payments_cents: Int,
  adjustments_cents: Int,
  payable_cents: Int,
  debt_cents: Int,
}

// It has the shop's name and SIRET as they were when it was issued.
pub data Statement { name: Text, siret: Text, issued_at: Moment, amounts: Amounts }

pub fn amounts_of(lines: [Line], earlier_debt: Int) -> Amounts {
  payments_cents = lines.sum(line => if line.kind == :payment { line.cents } else { 0 })
  adjustments_cents = lines.sum(line => if line.kind == :payment { 0 } else { line.cents })
  balance = payments_cents + adjustments_cents - earlier_debt
  Amounts {
    payments_cents,
    adjustments_cents,
    payable_cents: max(balance, 0),
    debt_cents: max(-balance, 0),
  }
}
