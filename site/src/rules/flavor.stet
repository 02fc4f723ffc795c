// The words and colors for the ways in which a recipe can stray.
import ./recipe { Ingredient, Recipe }

pub table Flavor | color: Literal {
  faithful       | "#f0dfb6"
  doughy         | "#8499d6"
  delicate       | "#a6d9ea"
  meaty          | "#d9799c"
  lean           | "#8db563"
  gingery        | "#efb52e"
  mellow         | "#c6a3dd"
  fiery          | "#e05a3a"
  mild           | "#5db8a2"
}

// Nobody has a word for a difference of fewer points than this.
const noticeable = 12

// A recipe is named for the ingredient that's furthest from Grandmother's amount.
pub fn flavor_of(recipe: Recipe) -> Flavor {
  claim (result == :faithful) == is_faithful(recipe)

  notes(recipe).first() else :faithful
}

pub spec fn is_faithful(recipe: Recipe) -> Bool {
  [recipe.flour, recipe.pork, recipe.ginger, recipe.chili].all(amount => 88 < amount < 112)
}

// Names the two strongest notes, as in "fiery and lean".
pub fn describe(recipe: Recipe) -> Text {
  match notes(recipe) {
    [] => Flavor.faithful.name
    [only] => only.name
    [first, second, ..] => "{first.name} and {second.name}"
  }
}

// The noticeable differences from Grandmother's recipe, strongest first.
fn notes(recipe: Recipe) -> List<Flavor> {
  Ingredient.all
    .filter(ingredient => (recipe.amount(ingredient) - 100).abs() >= noticeable)
    .sorted_by(ingredient => -(recipe.amount(ingredient) - 100).abs())
    .map(ingredient => note(ingredient, recipe.amount(ingredient) > 100))
}

pub table note(ingredient: Ingredient, is_more: Bool) -> Flavor {
  :flour  | true  => :doughy
  :flour  | false => :delicate
  :pork   | true  => :meaty
  :pork   | false => :lean
  :ginger | true  => :gingery
  :ginger | false => :mellow
  :chili  | true  => :fiery
  :chili  | false => :mild
}
