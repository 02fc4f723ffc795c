// The whole family in one steamer. Grandmother is in the middle, a dumpling's distance from her
// plate is its drift, and its area is what its cook has earned.
import math { tau }
import ../rules/family { Family, grandmother }
import ../rules/flavor { describe }
import ../rules/game { Game }
import ../rules/tasting { earnings }
import ../rules/tree_layout { family_order }
import ./dumpling { Dumpling }

const plate_radius = 86.0
const outer_radius = 246.0
const rim_radius = 297.0
const ring_count = 4

// How many of the widest names fit around the rim at full size, on even spokes and on spread ones.
const even_capacity = 24
const spread_capacity = 32

// Each cook has a spoke of their own, beside their teacher's, so that no two names collide.
data Seat { angle: F64, radius: F64 }

fn Seat.point(self) -> Text {
  "{(@radius * @angle.sin()).round().to_int_clamped(-999, 999)} {(-@radius * @angle.cos()).round().to_int_clamped(-999, 999)}"
}

// The points of drift between one ring and the next, which is a multiple of 5.
fn ring_step(family: Family) -> Int {
  furthest = family.cooks.map(cook => cook.recipe().drift()).max() else 0
  5 * max(1, furthest.ceil_div(5 * ring_count))
}

// Names are wider than they're tall. So in a crowd the spokes are spread at the top and the bottom,
// where names stand side by side, and drawn together at the sides, where they stack.
fn spoke_angle(spoke: Int, count: Int) -> F64 {
  even = tau * F64(spoke) / F64(count)
  if count <= even_capacity { even } else { even + 0.2 * (2.0 * even).sin() }
}

// In a larger crowd still, the names shrink.
fn name_scale(count: Int) -> F64 { min(1.0, F64(spread_capacity) / F64(count)) }

fn seating(family: Family) -> List<Seat> {
  per_point = (outer_radius - plate_radius) / F64(ring_count * ring_step(family))
  var seats = List.filled(family.cooks.size, Seat { angle: 0.0, radius: 0.0 })
  for spoke, id in family_order(family) {
    if id == grandmother { continue }
    seats[id] = Seat {
      angle: spoke_angle(spoke, seats.size),
      radius: plate_radius + per_point * F64(family.cooks[id].recipe().drift()),
    }
  }

  seats
}

// A cook who has earned next to nothing is still drawn large enough to see.
fn scale_for(earned: Int, best: Int) -> F64 {
  max(0.35, 1.1 * (F64(earned) / F64(max(1, best))).sqrt())
}

pub view TastingChart(game: Game) {
  seats = seating(game.family)
  earned = earnings(game)
  best = earned.max() else 0

  <svg
    class="steamer"
    viewBox="-340 -340 680 680"
    role="group"
    aria-label="Every cook's drift and takings"
  >
    <Steamer step={ring_step(game.family)}/>
    for id, cook in game.family.cooks key id {
      teacher = cook.teacher else continue
      <path class="spoke" d="M{seats[id].point()}L{Seat { ..seats[id], radius: 268.0 }.point()}"/>
      <path class="teaching" d="M{seats[teacher].point()}L{seats[id].point()}"/>
      <g
        class="place-card"
        transform="translate({Seat { ..seats[id], radius: rim_radius }.point()}) scale({name_scale(seats.size).to_fixed(2)})"
      >
        <text class="name" y="-1">{cook.person.name}</text>
        <text y="13">{earned[id].with_commas()}</text>
      </g>
    }
    // The smallest are set down last, so that none is hidden.
    for id in family_order(game.family).sorted_by(it => -earned[it]) {
      cook = game.family.cooks[id]
      about = "{cook.person.name}: {describe(cook.recipe())}, {cook.recipe().drift()} astray, {earned[id].with_commas()} coins"
      <g
        id="taste-{id}"
        transform="translate({seats[id].point()}) scale({scale_for(earned[id], best).to_fixed(2)})"
        role="img"
        tabindex="0"
        aria-label={about}
        data-tip={about}
      >
        <g class="served" style.animation-delay="{60 * id}ms">
          <Dumpling recipe={cook.recipe()} has_even_size={true}/>
        </g>
      </g>
    }
    <text class="matriarch" y="39">"Grandmother"</text>
  </svg>
  <p class="note legend">
    "The larger the dumpling, the more its cook earned. The further out, the more their latest recipe strays. Lines run from teacher to pupil."
  </p>
}

view Steamer(step: Int) {
  <circle class="rim" r="328"/>
  <circle class="cloth" r="268"/>
  <circle class="plate" r={plate_radius}/>
  for ring in 0..=ring_count {
    radius = plate_radius + (outer_radius - plate_radius) * F64(ring) / F64(ring_count)
    <circle class="ring" r={radius}/>
    <text class="ring-label" y={4.0 - radius}>"{ring * step}"</text>
  }
}
