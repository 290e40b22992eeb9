// The five ways to look at the galaxy, and the tabs that switch between them.
import widgets/tabs
import ./stage { Exposure }

pub table View | label: Str  | caption: Str {
  starlight    | "Starlight" | "Giants are born in pink nebulas and soon explode, which squeezes the clouds beside them into new stars."
  gas          | "Gas"       | "Only cold, thick gas can form stars, and not while giants burn in it. An explosion heats it, and it takes a while to cool."
  ash          | "Ash"       | "Dying stars stain the gas with heavy elements. The color shows which one stands out. Fresh gas has none, and is dark."
  planets      | "Planets"   | "Stars have planets if a hundredth of their cloud was ash. Pour a heavy cloud, and let it burn."
  yours        | "Yours"     | "What became of the gas that you poured. It's used once a star has thrown it out, and reborn when it forms a star again."
}

// One line of a legend. `swatch` is the class that gives it its color.
data Key { swatch: Literal, meaning: Str }

fn legend_of(shown: View) -> List<Key> {
  match shown {
    :starlight => [
      Key { swatch: "nebula", meaning: "Newborn giants" },
      Key { swatch: "young", meaning: "Young stars" },
      Key { swatch: "stars", meaning: "Old stars" },
    ]
    :gas => [
      Key { swatch: "ready", meaning: "Ready to spark" },
      Key { swatch: "burning", meaning: "Giants burning" },
      Key { swatch: "thin", meaning: "Cold, but too thin" },
      Key { swatch: "hot", meaning: "Hot" },
    ]
    :ash => [
      Key { swatch: "oxygen", meaning: "Oxygen, from giants" },
      Key { swatch: "carbon", meaning: "Carbon, from suns" },
      Key { swatch: "iron", meaning: "Iron, from white dwarfs" },
    ]
    :planets => [
      Key { swatch: "worlds", meaning: "Stars with planets" },
      Key { swatch: "rich", meaning: "Cold gas with enough ash" },
      Key { swatch: "poor", meaning: "Cold gas with too little" },
    ]
    :yours => [
      Key { swatch: "fresh", meaning: "Your fresh gas" },
      Key { swatch: "used", meaning: "Your used gas" },
      Key { swatch: "your-stars", meaning: "Your stars" },
    ]
  }
}

// The other views keep a little starlight, so that the arms can still be found. Yours has its own,
// with the colors taken out.
table exposure_for(shown: View) -> Exposure {
  :starlight => Exposure { starlight: 1 }
  :gas       => Exposure { gas: 1, starlight: 0.08 }
  :ash       => Exposure { ash: 1, starlight: 0.12 }
  :planets   => Exposure { planets: 1, starlight: 0.025 }
  :yours     => Exposure { yours: 1 }
}

pub var chosen = View.starlight
pub live exposure = exposure_for(@chosen)

pub fn choose(shown: View) { @chosen = shown }

pub view Chooser(has_poured: Bool) {
  <tabs.Tabs
    id="views"
    aria-label="View"
    items={View.all}
    selected={@chosen}
    on.select={@chosen = value}
  >
    view label(item) { {item.label} }
  </tabs.Tabs>
  <tabs.Panel id="views">
    <p class="caption">{@chosen.caption}</p>
    <ul class="legend">
      for i, line in legend_of(@chosen) key i { <li class="key {line.swatch}">{line.meaning}</li> }
    </ul>
    if @chosen == :yours and not has_poured {
      <p class="invitation">"Pour some gas to follow it here."</p>
    }
  </tabs.Panel>
}
