// The trades that may join the network, and what's asked of each.
import json { Json }
import ./review { Policy }

pub type Trade = bakery | grocer | restaurant
pub Trade is Json

// The defaults apply until an administrator sets others.
pub data Policies is Json {
  bakery: Policy = Policy { minimum_percent: 50, full_percent: 80, probation_months: 3 },
  grocer: Policy = Policy { minimum_percent: 30, full_percent: 90, probation_months: 3 },
  restaurant: Policy = Policy { minimum_percent: 50, full_percent: 70, probation_months: 3 },
}

pub fn Policies.of(self, trade: Trade) -> edit Policy {
  match trade {
    :bakery => @bakery
    :grocer => @grocer
    :restaurant => @restaurant
  }
}

// The claims on a review call `of` too, so they wouldn't notice another trade's thresholds.
claim every policies: Policies {
  policies.of(:bakery) == policies.bakery
    and policies.of(:grocer) == policies.grocer
    and policies.of(:restaurant) == policies.restaurant
}
