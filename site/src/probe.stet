// What the cell under the pointer holds, in words.
import ./cell { Cell, enough_cold_gas }

table Verdict | words: Str {
  empty       | "There's no gas here."
  thin        | "Too thin to form stars."
  hot         | "Too hot to form stars yet."
  shining     | "Giants are burning here."
  ready       | "Ready to spark."
}

// The viewer is told that a cloud is ready just when a spark would light it with no chilling.
fn verdict_on(cell: Cell) -> Verdict {
  claim (result == :ready) == cell.can_form_stars()

  if cell.giants.mass() > 0 { return :shining }
  if cell.cold.mass() >= enough_cold_gas { return :ready }
  if cell.gas() == 0 { return :empty }
  if cell.gas() >= enough_cold_gas { :hot } else { :thin }
}

// It reads under 1% just when the cloud has too little ash for planets.
fn ash_percent(cell: Cell) -> Text {
  claim if cell.cold.mass() > 0 { result.starts_with("0.") != cell.has_ash_for_planets() }

  hundredths = cell.cloud_richness()
  "{hundredths / 100}.{(hundredths % 100).zero_pad(2)}%"
}

pub view Probe(cell: Cell) {
  <div class="probe">
    <h3>"Under the pointer"</h3>
    <dl>
      <div><dt>"Cold gas"</dt><dd>{cell.cold.mass().with_commas()}</dd></div>
      <div><dt>"Ash in it"</dt><dd>{ash_percent(cell)}</dd></div>
      <div><dt>"Stars"</dt><dd>{cell.stars().with_commas()}</dd></div>
      <div><dt>"With planets"</dt><dd>{cell.planets().with_commas()}</dd></div>
      <div><dt>"Yours"</dt><dd>{cell.yours().with_commas()}</dd></div>
    </dl>
    <p class="verdict" class.is-ready={cell.can_form_stars()}>{verdict_on(cell).words}</p>
  </div>
}
