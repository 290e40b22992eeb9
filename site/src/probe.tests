import ./matter { Matter }
import ./samples { cloud }

expect verdict_on(Cell()) == :empty
expect verdict_on(cloud(Matter { hydrogen: 999_999 })) == :thin
expect verdict_on(cloud(Matter { hydrogen: 999_999 }, Matter { hydrogen: 1 })) == :hot
expect verdict_on(cloud(Matter { hydrogen: 1_000_000 })) == :ready

expect Verdict.all.map(verdict => verdict.words) == [
  "There's no gas here.",
  "Too thin to form stars.",
  "Too hot to form stars yet.",
  "Giants are burning here.",
  "Ready to spark.",
]

expect ash_percent(Cell()) == "0.00%"
expect ash_percent(cloud(Matter { hydrogen: 990_001, iron: 9_999 })) == "0.99%"
expect ash_percent(cloud(Matter { hydrogen: 989_500, oxygen: 10_000, carbon: 500 })) == "1.05%"
expect ash_percent(cloud(Matter { hydrogen: 1_000_000 }, Matter { oxygen: 50_000 })) == "0.00%"

type Nudge = Int where -12 <= it <= 12

// These clouds are within a few suns of a hundredth ash, where rounding could tip a birth.
test "a birth makes planets just if the probe read 1.00%" (a: Nudge, b: Nudge, c: Nudge, d: Nudge) {
  var cell =
    cloud(Matter { hydrogen: 1_089_000 + a, oxygen: 6_000 + b, carbon: 3_000 + c, iron: 2_000 + d })
  shown = ash_percent(cell)
  expect cell.form_stars()
  expect shown == if cell.planets() > 0 { "1.00%" } else { "0.99%" }
}
