// What one change may do to one batch, which was `was` and is saved as `row`. `State.rules` holds
// every route to these. The routes don't call them, so a slip in a route isn't repeated here.
import ./batch { Batch }
import ./kitchen { Recipe }

// Another recipe would bring another limit, and the history tells of neither.
pub fn keeps_its_dough(was: Batch?, row: Batch) -> Bool {
  earlier = was else return true
  row.recipe == earlier.recipe and row.trays == earlier.trays
}

pub fn new_rise_takes_limit(was: Batch?, row: Batch, recipe: Recipe?) -> Bool {
  rise = row.rise() else return true
  was?.rise() == rise or recipe?.max_proof == rise.limit
}
