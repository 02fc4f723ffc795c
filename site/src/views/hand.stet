import ../rules/flavor { note }
import ../rules/recipe { Hands, Ingredient, Measure }

table feature(ingredient: Ingredient, is_large: Bool) -> Str {
  :flour  | true  => "Broad palms"
  :flour  | false => "Narrow palms"
  :pork   | true  => "Long fingers"
  :pork   | false => "Short fingers"
  :ginger | true  => "Big thumbs"
  :ginger | false => "Small thumbs"
  :chili  | true  => "A heavy pinch"
  :chili  | false => "A light pinch"
}

fn oddest_measure(hands: Hands) -> Ingredient {
  Ingredient.all.sorted_by(it => -(hands.measure(it) - 100).abs())[0]
}

// What you'd notice first about these hands, as in "Big thumbs: 12% more ginger".
pub fn quirk(hands: Hands) -> Text {
  ingredient = oddest_measure(hands)
  excess = hands.measure(ingredient) - 100
  if excess == 0 { return "The original handful" }
  direction = if excess > 0 { "more" } else { "less" }
  "{feature(ingredient, excess > 0)}: {excess.abs()}% {direction} {ingredient.name}"
}

// Differences are exaggerated, so that they show in a small picture.
fn size_of(measure: Measure) -> F64 { 1.0 + F64(measure - 100) / 65.0 }

// The part that's most out of proportion has the color of the flavor that it causes.
fn tint(hands: Hands, part: Ingredient) -> Literal {
  if part != oddest_measure(hands) or hands.measure(part) == 100 { return "#f5d6b4" }
  note(part, hands.measure(part) > 100).color
}

const finger_lengths = [21.0, 24.0, 22.0, 16.0]

// The palm measures flour, the fingers pork, the thumb ginger and the fingertips chili.
pub view Hand(hands: Hands, size: Int) {
  palm = 32.0 * size_of(hands.flour)
  finger = palm / 4.0
  thumb = size_of(hands.ginger)

  <svg
    viewBox="-42 -42 76 82"
    width={size}
    height={size}
    style.flex="none"
    aria-hidden="true"
    stroke="#4a3426"
    stroke-width="1.4"
    stroke-linejoin="round"
  >
    <rect
      x="-5"
      y="-25"
      width="10"
      height="28"
      rx="5"
      transform="translate({5.0 - palm / 2.0} 22) rotate(-48) scale({thumb})"
      fill={tint(hands, :ginger)}
    />
    for i, usual_length in finger_lengths key i {
      length = usual_length * size_of(hands.pork)
      <g transform="translate({finger * (F64(i) - 1.5)} 0) rotate({(F64(i) - 1.5) * 7.0})">
        <rect
          x={-finger / 2.0}
          y={-length}
          width={finger}
          height={length + 6.0}
          rx={finger / 2.0}
          fill={tint(hands, :pork)}
        />
        <circle
          cy={4.0 - length}
          r={3.6 * size_of(hands.chili)}
          fill={tint(hands, :chili)}
          stroke-width="0.6"
        />
      </g>
    }
    <path
      d="M{-palm / 2.0} -1v19q0 12 9 13h{palm - 18.0}q9 -1 9 -13v-19"
      fill={tint(hands, :flour)}
    />
    <path d="M-7 11q7 3 6 12M-4 7q6 3 12 1" fill="none" opacity="0.3"/>
    <rect x="-13" y="30" width="26" height="8" rx="2" fill="#fffbf1"/>
  </svg>
}
