// A recipe's portrait. Its color is its flavor, flour thickens its skin, pork plumps it, ginger
// adds pleats and chili makes it blush.
import ../rules/flavor { flavor_of }
import ../rules/recipe { Amount, Recipe }

const outline =
  "M-24 8C-26-6-14-14-6-18C-8-25-2-26 0-22C2-26 8-25 6-18C14-14 26-6 24 8C22 24-22 24-24 8Z"

// From -1 for far too little to 1 for far too much.
fn excess(amount: Amount) -> F64 { (F64(amount - 100) / 50.0).clamp(-1.0, 1.0) }

// It's about 50 units wide, and is centered on the origin of the SVG that it's in. With
// `has_even_size`, pork doesn't plump it, so every recipe has the same width and height.
pub view Dumpling(recipe: Recipe, has_even_size: Bool = false) {
  plumpness = if has_even_size { 1.0 } else { 1.0 + 0.22 * excess(recipe.pork) }
  blush = 3.0 + 2.6 * excess(recipe.chili)
  pleats = (3.5 + 2.5 * excess(recipe.ginger)).to_int_clamped(1, 6)

  <g class="dumpling" stroke="#4a3426" stroke-linecap="round" stroke-linejoin="round">
    <path
      d={outline}
      transform="scale({plumpness} 1)"
      fill={flavor_of(recipe).color}
      stroke-width={2.0 + 1.5 * excess(recipe.flour)}
    />
    for pleat in 0..pleats {
      fan = F64(2 * pleat + 1 - pleats) / F64(pleats)
      <path d="M{6.0 * fan} -16Q{14.0 * fan} -12 {18.0 * fan} -6" fill="none" opacity="0.55"/>
    }
    for side in [-1, 1] {
      <circle cx={13 * side} cy="9" r={blush} fill="#c9281c" opacity="0.4" stroke="none"/>
      <circle cx={8 * side} cy="4" r="1.4" fill="#4a3426"/>
    }
    <path d="M-3 8Q0 11 3 8" fill="none" stroke-width="1.4"/>
  </g>
}

pub view DumplingIcon(recipe: Recipe, size: Int) {
  <svg viewBox="-32 -33 64 64" width={size} height={size} style.flex="none" aria-hidden="true">
    <Dumpling recipe={recipe}/>
  </svg>
}
