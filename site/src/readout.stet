// The figures beside the galaxy.
import ./cell { Cell }
import ./disc { Ledger }
import ./probe { Probe }
import ./rings { Point }
import ./world { World }

// `age` is in millions of years.
data Reading { age: Int, all: Ledger, yours: Ledger, probed: Cell? }

var reading: Reading? = none
pub live has_poured = @reading is some(latest) and latest.yours.supplied > 0

pub fn measure(world: World, pointer: Point?) {
  disc = world.galaxy.disc
  probed = if pointer is some(at) { world.cell_at(at) } else { none }
  @reading = Reading {
    age: world.galaxy.age,
    all: disc.ledger(),
    yours: disc.your_ledger(),
    probed,
  }
}

pub view Readout(is_yours: Bool) {
  Reading { age, all, yours, probed } = @reading else return
  ledger = if is_yours { yours } else { all }

  <section class="readout" aria-label={if is_yours { "What's yours" } else { "The galaxy's mass" }}>
    <header>
      <h2>"{age.with_commas()} million years"</h2>
      if is_yours { <p class="owner">"What's yours"</p> }
    </header>
    <div class="bar" aria-hidden="true">
      <span class="gas" style.flex-grow={ledger.gas}></span>
      <span class="stars" style.flex-grow={ledger.stars}></span>
      <span class="remnants" style.flex-grow={ledger.remnants}></span>
    </div>
    <dl class="ledger">
      <div><dt class="key gas">"Gas"</dt><dd>{ledger.gas.with_commas()}</dd></div>
      <div><dt class="key stars">"Stars"</dt><dd>{ledger.stars.with_commas()}</dd></div>
      <div><dt class="key remnants">"Remnants"</dt><dd>{ledger.remnants.with_commas()}</dd></div>
      <div class="total">
        <dt>
          {if is_yours { "Suns poured" } else { "Suns supplied" }}
        </dt>
        <dd>{ledger.supplied.with_commas()}</dd>
      </div>
    </dl>
    <dl class="tally">
      <div><dt class="key worlds">"With planets"</dt><dd>{ledger.planets.with_commas()}</dd></div>
      if ledger.reborn is some(suns) {
        <div><dt class="key used">"Reborn"</dt><dd>{suns.with_commas()}</dd></div>
      }
    </dl>
    if probed is some(cell) { <Probe cell={cell}/> }
  </section>
}
