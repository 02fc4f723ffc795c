// Recipes, and the hands that bend them.

pub table Ingredient | label: Str {
  flour              | "Flour"
  pork               | "Pork"
  ginger             | "Ginger"
  chili              | "Chili"
}

// Past these limits it wouldn't hold together as a dumpling, and any cook would stop.
const least_amount = 25
const most_amount = 300

// How much of an ingredient goes in, as a percentage of what Grandmother uses.
pub type Amount = Int where least_amount <= it <= most_amount

// How much a cook takes when they mean to copy someone, as a percentage of what they were shown.
pub type Measure = Int where 75 <= it <= 125

pub data Recipe {
  flour: Amount = 100,
  pork: Amount = 100,
  ginger: Amount = 100,
  chili: Amount = 100,
}

pub data Hands {
  flour: Measure = 100,
  pork: Measure = 100,
  ginger: Measure = 100,
  chili: Measure = 100,
}

pub const original = Recipe {}

pub fn Recipe.amount(self, ingredient: Ingredient) -> Amount {
  claim result == [@flour, @pork, @ginger, @chili][Int(ingredient)]

  match ingredient {
    :flour => @flour
    :pork => @pork
    :ginger => @ginger
    :chili => @chili
  }
}

pub fn Hands.measure(self, ingredient: Ingredient) -> Measure {
  claim result == [@flour, @pork, @ginger, @chili][Int(ingredient)]

  match ingredient {
    :flour => @flour
    :pork => @pork
    :ginger => @ginger
    :chili => @chili
  }
}

// Builds a recipe from an amount for each ingredient, which is kept within the limits.
pub fn mix(amount_of: fn(Ingredient) -> Int) -> Recipe {
  Recipe {
    flour: within_limits(amount_of(:flour)),
    pork: within_limits(amount_of(:pork)),
    ginger: within_limits(amount_of(:ginger)),
    chili: within_limits(amount_of(:chili)),
  }
}

fn within_limits(amount: Int) -> Amount { amount.clamp(least_amount, most_amount) }

// What these hands make of a recipe that they're shown.
pub fn Hands.reproduce(self, shown: Recipe) -> Recipe {
  // Short of the limits, each amount is scaled by its own measure, to the nearest point.
  claim every ingredient: Ingredient {
    if least_amount * 100 <= shown.amount(ingredient) * @measure(ingredient) <= most_amount * 100 {
      -50 < result.amount(ingredient) * 100 - shown.amount(ingredient) * @measure(ingredient) <= 50
    }
  }

  // An amount that would pass a limit stops at it.
  claim every ingredient: Ingredient {
    if shown.amount(ingredient) * @measure(ingredient) > 300 * 100 {
      result.amount(ingredient) == 300
    }
  }

  claim every ingredient: Ingredient {
    if shown.amount(ingredient) * @measure(ingredient) < 25 * 100 {
      result.amount(ingredient) == 25
    }
  }

  // Even at the limits, a large hand never puts in less, and a small one never puts in more.
  claim every ingredient: Ingredient {
    if @measure(ingredient) >= 100 { result.amount(ingredient) >= shown.amount(ingredient) }
  }

  claim every ingredient: Ingredient {
    if @measure(ingredient) <= 100 { result.amount(ingredient) <= shown.amount(ingredient) }
  }

  mix(ingredient => (shown.amount(ingredient) * @measure(ingredient) + 50) / 100)
}

// How different two recipes taste: the points between them, added up over the ingredients.
pub fn distance(a: Recipe, b: Recipe) -> Int {
  claim result >= 0
  claim (result == 0) == (a == b)
  claim result
    == Ingredient.all.sum(it => max(a.amount(it), b.amount(it)) - min(a.amount(it), b.amount(it)))

  (a.flour - b.flour).abs()
    + (a.pork - b.pork).abs()
    + (a.ginger - b.ginger).abs()
    + (a.chili - b.chili).abs()
}

// How far this has strayed from Grandmother's recipe.
pub fn Recipe.drift(self) -> Int { distance(self, original) }
