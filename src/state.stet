// The stored data, and the rules that every change to it has to pass.
import server/saved_state { Tx }
import server/store
import ./access
import ./kitchen { Capacity, Recipe }

pub type State {
  pub recipes: store.Table<Text, Recipe> = store.Table(),
  pub capacities: store.Table<(Text, Text), Capacity> = store.Table(),  // by `station_key`
}

pub State is store.Tables

pub const database = saved_state.Database<State>.new()

pub State is saved_state.Stored {
  // This runs after every change, whichever route made it. If a rule is broken, nothing is saved.
  fn rules(before: State, after: State, edit tx: Tx) {
    State { recipes, capacities } = after  // A new table won't compile until it's listed here.
    is_lead = access.is_lead(tx.role)

    leads_set_recipes = recipes.all_changes(before.recipes, (_, _, _) => is_lead)
    tx.guard_rule("only a lead sets a recipe's limits", leads_set_recipes)

    leads_set_capacities = capacities.all_changes(before.capacities, (_, _, _) => is_lead)
    tx.guard_rule("only a lead sets a capacity", leads_set_capacities)
  }
}
