// A voucher payment, and how it's judged.
import json { Json }
import ./sales { Cents, Total }
import ./shop { Acceptance }
import ./state { State }

// The processor's own name for a payment, which is unique for its terminal.
pub type Reference = Text where 1 <= it.size <= 100

pub type Amount = Cents where it > 0

// `cents` is what's paid by voucher, and `eligible_cents` is the eligible part of the basket.
pub data Payment { at: Moment, cents: Amount, eligible_cents: Total }

pub type Verdict = approved | no_shop | shop_not_accepted | over_eligible_amount

pub data Decision { verdict: Verdict, shop: Text? }
pub Decision is Json { writes_null = true }

fn verdict_for(acceptance: Acceptance, payment: Payment) -> Verdict {
  match acceptance {
    :nothing => :shop_not_accepted
    :eligible_items if payment.cents > payment.eligible_cents => :over_eligible_amount
    :eligible_items | :everything => :approved
  }
}

// Judges a payment by all that's known now about the moment when it was made.
pub fn decide(state: State, serial: Str, payment: Payment) -> Decision {
  claim result.shop == state.terminals.row(serial)?.holder_at(state, payment.at)

  // Only that shop's own acceptance at that moment can approve it, so no other's comes along.
  claim (result.verdict == :approved)
    == (result.shop is some(id)
      and state.shops.row(id) is some(holder)
      and (holder.acceptance_at(payment.at) == :everything
        or (holder.acceptance_at(payment.at) == :eligible_items
          and payment.cents <= payment.eligible_cents)))

  shop_id = state.terminals.get(serial)?.holder_at(state, payment.at)
    else return Decision { verdict: :no_shop, shop: none }
  shop = state.known_shop(shop_id)
  Decision { verdict: verdict_for(shop.acceptance_at(payment.at), payment), shop: shop_id }
}
