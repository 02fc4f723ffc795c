import ../rules/diner { most_for_taste, recognition }
import ../rules/market { Party, Trade }
import ../rules/recipe { Recipe }

// Who eats at a branch this year, and how many plates they order.
pub view Diners(trade: Trade, served: Recipe) {
  <section>
    <h3>"Locals " <span class="takings">"+{trade.from_locals()}"</span></h3>
    <ul class="households" aria-label="Plates for each household">
      for i, plates in trade.households key i { <li><Face plates={plates}/>"{plates}"</li> }
    </ul>
  </section>
  <section>
    <h3>"Travelers " <span class="takings">"+{trade.from_travelers()}"</span></h3>
    if trade.parties.is_empty() {
      <p class="note">"They come a year after eating at a neighboring branch."</p>
    }
    <ul class="parties">
      for party in trade.parties key party.from {
        plates = recognition(party.memory, served)
        <li>
          <q class.gain={plates > 0} class.loss={plates < 0}>{remark(party, plates)}</q>
          <span>"{party.plates}"</span>
        </li>
      }
    </ul>
  </section>
}

fn remark(party: Party, plates_for_memory: Int) -> Text {
  match plates_for_memory {
    2..=3 => "Just like in {party.from.label}!"
    1 => "This reminds me of {party.from.label}."
    0 => "Not quite what I had in {party.from.label}."
    -2..=-1 => "It was different in {party.from.label}."
    else => "Same sign as {party.from.label}? Fraud!"
  }
}

view Face(plates: Int) {
  smile = plates - most_for_taste / 2

  <svg viewBox="-11 -11 22 22" aria-hidden="true" stroke="#4a3426" stroke-linecap="round">
    <circle r="10" fill="hsl({10 + 4 * plates} 60% 78%)"/>
    <path d="M-3.5 -3v1M3.5 -3v1" stroke-width="1.8"/>
    <path
      d="M-4.5 {4.0 - F64(smile) / 8.0}q4.5 {F64(smile) / 1.6} 9 0"
      fill="none"
      stroke-width="1.3"
    />
  </svg>
}
