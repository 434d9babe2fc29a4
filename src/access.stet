// Who may do what. Handlers don't test the caller themselves.
import error
import json { Json }
import server/http { SignedIn }
import server/members
import server/saved_state { Tx }
import server/store
import server/verbs
import ./paging { Wanted }
import ./shop { Shop }
import ./state { State }

// A higher rank includes the lower ones. Ranks are saved with the accounts, so they can't change.
pub table Role | rank: Int {
  owner        | 0
  processor    | 1
  admin        | 2
}

pub Role is Json

// A chief is whoever ADMIN_NAME added. It isn't a `Role`, so that no request can ask for it.
pub const chief_rank = 3

// A route that takes one of these is only for that role and those above it.
pub type Admin = http.Staff<Text>
pub type Processor = verbs.HasRole<Text, 1>

pub fn is_admin(caller: SignedIn<Text>) -> Bool { caller.role >= Role.admin.rank }

// An administrator may record or cancel a payment of any age, as after a long breakdown.
pub fn may_be_late(tx: Tx) -> Bool { tx.role >= Role.admin.rank }

// Only a chief makes an administrator. Whose role may be changed is left to `members.as_staff`.
pub fn check_may_give(tx: Tx, role: Role) {
  if role.rank >= tx.role { fail error.forbidden("only a chief can give that role") }
}

pub fn check_outranks(admin: Admin, member: members.Member) {
  if member.role >= admin.role {
    fail error.forbidden("that member's role isn't lower than yours", code: "outranked")
  }
}

// Someone else's shop gets 404, as if it didn't exist.
pub fn shop(state: State, caller: SignedIn<Text>, id: Str) -> Shop {
  claim succeeds
    == (state.shops.row(id) is some(found)
      and (found.owner_id == caller.id or caller.role >= Role.admin.rank))

  found = error.found(state.shops.get(id))
  if found.owner_id != caller.id and not is_admin(caller) { fail error.not_found() }
  found
}

// Nothing calls this. It proves that a refusal is the same whatever is saved, so that it can't tell
// an outsider anything of a shop or its sales, or even that there is one.
pub fn refusal_tells_nothing(
  one: State,
  other: State,
  caller: SignedIn<Text>,
  id: Str,
) -> ProofOnly<Bool> fails nothing {
  claim result

  is_owner = one.shops.get(id)?.owner_id == caller.id or other.shops.get(id)?.owner_id == caller.id
  if is_owner or caller.role >= Role.admin.rank { return proof_only(true) }
  (first, second) = (refusal(one, caller, id), refusal(other, caller, id))
  proof_only(first is not none and identical(first, second))
}

fn refusal(state: State, caller: SignedIn<Text>, id: Str) -> error.Error? {
  _ = shop(state, caller, id) catch failure { return failure }
  none
}

// A page of the shops that the caller may see.
pub fn shop_page<T: Owned>(
  state: State,
  caller: SignedIn<Text>,
  wanted: Wanted,
  to_item: fn(Text, Shop) -> T,
) -> store.Page<T> {
  if is_admin(caller) {
    return state.shops.all().page<T>(wanted.from, wanted.limit, (id, row) => to_item(id, row))
  }

  own = state.shops.all_with_key(it => it.owner, caller.id)
  own.page<T>(wanted.from, wanted.limit, (id, row) => to_item(id, row))
}
