// The figures beside the galaxy.
import ./cell { Cell }
import ./disc { Ledger }
import ./probe { Probe }
import ./rings { Point }
import ./world { World }

// `age` is in millions of years.
data Reading { age: Int, ledger: Ledger, planets: Int, probed: Cell? }

var reading: Reading? = none

pub fn measure(world: World, pointer: Point?) {
  disc = world.galaxy.disc
  probed = if pointer is some(at) { world.cell_at(at) } else { none }
  @reading = Reading {
    age: world.galaxy.age,
    ledger: disc.ledger(),
    planets: disc.planets(),
    probed,
  }
}

pub view Readout() {
  Reading { age, ledger, planets, probed } = @reading else return

  <section class="readout" aria-label="The galaxy's mass">
    <h2>"{age.with_commas()} million years"</h2>
    <div class="bar" aria-hidden="true">
      <span class="gas" style.flex-grow={ledger.gas}></span>
      <span class="stars" style.flex-grow={ledger.stars}></span>
      <span class="remnants" style.flex-grow={ledger.remnants}></span>
    </div>
    <dl class="ledger">
      <div><dt class="key gas">"Gas"</dt><dd>{ledger.gas.with_commas()}</dd></div>
      <div><dt class="key stars">"Stars"</dt><dd>{ledger.stars.with_commas()}</dd></div>
      <div><dt class="key remnants">"Remnants"</dt><dd>{ledger.remnants.with_commas()}</dd></div>
      <div class="total"><dt>"Suns supplied"</dt><dd>{ledger.supplied.with_commas()}</dd></div>
    </dl>
    <dl class="tally">
      <div><dt class="key worlds">"With planets"</dt><dd>{planets.with_commas()}</dd></div>
    </dl>
    if probed is some(cell) { <Probe cell={cell}/> }
  </section>
}
