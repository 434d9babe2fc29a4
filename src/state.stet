// The stored data, and the rules that every change to it has to follow.
import server/saved_state { Tx }
import server/store
import ./access { Role }
import ./sales { Categories }
import ./shop { Shop }
import ./trades { Policies }

pub data ShopIndexes { owner: store.Index<Text>, siret: store.Index<Text> }

pub ShopIndexes is store.Indexes<Text, Shop> {
  fn add_keys(edit self, _id: Text, shop: Shop) {
    @owner.add(shop.owner_id)
    @siret.add_unique(shop.siret)
  }
}

pub type State {
  pub categories: Categories = store.Table(),
  pub policies: Policies = Policies {},
  pub shops: store.Table<Text, Shop, store.InMemory, ShopIndexes> = store.Table(),
}

pub State is store.Tables

pub const database = saved_state.Database<State>.new()

pub State is saved_state.Stored {
  keeps_members = true

  // This runs after every change, whichever route made it. If a rule is broken, nothing is saved.
  fn rules(before: State, after: State, edit tx: Tx) {
    // A new table won't compile until it's listed here.
    State { categories, policies, shops } = after
    is_admin = tx.role >= Role.admin.rank

    same_rules =
      categories.all_changes(before.categories, (_, _, _) => false) and policies == before.policies
    tx.guard_rule("only administrators set the rules", is_admin or same_rules)

    no_new_shop = shops.all_changes(before.shops, (_, was, _) => was is not none)
    tx.guard_rule("only administrators register shops", is_admin or no_new_shop)

    same_owners = shops.all_changes(before.shops, (_, was, now) => {
      was is none or now?.owner_id == was?.owner_id
    })

    tx.guard_rule("a shop is never removed, or given to another owner", same_owners)
  }
}
