// The stored data, and the rules that every change to it has to follow.
import server/saved_state { Tx }
import server/store
import ./access { Role }
import ./sales { Categories }
import ./trades { Policies }

pub type State { pub categories: Categories = store.Table(), pub policies: Policies = Policies {} }

pub State is store.Tables

pub const database = saved_state.Database<State>.new()

pub State is saved_state.Stored {
  keeps_members = true

  // This runs after every change, whichever route made it. If a rule is broken, nothing is saved.
  fn rules(before: State, after: State, edit tx: Tx) {
    State { categories, policies } = after  // A new table won't compile until it's listed here.
    is_admin = tx.role >= Role.admin.rank

    same_rules =
      categories.all_changes(before.categories, (_, _, _) => false) and policies == before.policies
    tx.guard_rule("only administrators set the rules", is_admin or same_rules)
  }
}
