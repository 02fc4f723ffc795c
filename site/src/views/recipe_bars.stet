import ../rules/flavor { note }
import ../rules/recipe { Amount, Ingredient, Recipe }
import ./words { signed }

// A bar ends this many points from the middle, though its figure goes on.
const reach = 60

fn offset(amount: Amount) -> Int { (amount - 100).clamp(-reach, reach) }

// Each ingredient's distance from Grandmother's amount, with a diamond at the town's taste.
pub view RecipeBars(recipe: Recipe?, taste: Recipe) {
  <div class="bars">
    for ingredient in Ingredient.all {
      <span>{ingredient.label}</span>
      <svg
        viewBox="-65 -6 130 12"
        role="img"
        aria-label="The town likes {signed(taste.amount(ingredient) - 100)}"
      >
        <rect x={-reach} y="-3" width={2 * reach} height="6" rx="3" fill="#efe4cb"/>
        if recipe?.amount(ingredient) is some(amount) {
          end = offset(amount)
          <path
            class="amount {ingredient.name}"
            d="M0 0H{end}"
            stroke={note(ingredient, end > 0).color}
          />
        }
        <path d="M0 -6V6" stroke="#715c47" stroke-width="0.6"/>
        <path
          class="taste {ingredient.name}"
          d="M{offset(taste.amount(ingredient))} -4l3 4l-3 4l-3 -4Z"
        />
      </svg>
      <b>
        if recipe is some(served) { {signed(served.amount(ingredient) - 100)} }
      </b>
    }
  </div>
}
