// These tests break each rule in `State.rules` on purpose. The routes never do, so nothing else
// would notice if a rule were weakened or removed.

// Returns the name of the rule that this edit breaks, if any. Lea and Max are the leads.
fn broken_rule(before: State, who: Str, make_edit: fn(edit State)) -> Text? {
  role = if who == "lea" or who == "max" { access.lead_role } else { access.baker_role }
  var after = copy before, tx = saved_state.fake_tx(who, Moment.epoch(), role)
  make_edit(edit after)
  saved_state.run_rules(before, after, edit tx)
  tx.broken_rule.map(failure => "{failure.text()}")
}

const rye = Recipe { min_proof: 30, max_proof: 90 }

test "only a lead sets a recipe's limits" {
  expect broken_rule(State {}, "lea", state => state.recipes.put("rye", rye)) is none
  expect broken_rule(State {}, "ann", state => state.recipes.put("rye", rye))
    == "only a lead sets a recipe's limits"
}

test "only a lead sets a capacity" {
  key = kitchen.station_key(:rack, "r")
  expect broken_rule(State {}, "lea", state => state.capacities.put(key, 4)) is none
  expect broken_rule(State {}, "ann", state => state.capacities.put(key, 4))
    == "only a lead sets a capacity"
}
