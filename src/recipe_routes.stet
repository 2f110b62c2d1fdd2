// The routes for recipes and their proofing limits.
import error
import json { Json }
import server/http { Request, Response, Staff }
import server/verbs { Verbs }
import ./kitchen { Minutes, Name, Recipe }
import ./state { database }

pub fn add_routes(edit router: http.Router<Text>) { router.write("PUT /recipes/:name", set) }

data Limits is Json { min_proof_minutes: Minutes, max_proof_minutes: Minutes }
data RecipeView is Json { name: Text, min_proof_minutes: Int, max_proof_minutes: Int }

fn view(name: Str, recipe: Recipe) -> RecipeView {
  RecipeView { name, min_proof_minutes: recipe.min_proof, max_proof_minutes: recipe.max_proof }
}

fn set(lead: Staff<Text>, request: Request, name: Str, limits: Limits) -> Response {
  valid_name = error.check_field("name", Name.of(name), "must be 1 to 64 of a-z, 0-9, - and _")
  (min_proof, max_proof) = (limits.min_proof_minutes, limits.max_proof_minutes)
  error.check(
    min_proof <= max_proof and max_proof > 0,
    "max_proof_minutes must be at least 1, and at least min_proof_minutes",
  )

  recipe = Recipe { min_proof, max_proof }
  database.write(request, lead, (state, _) => {
    state.recipes.put(valid_name, recipe)
    http.json_of(200, view(name, recipe))
  })
}
