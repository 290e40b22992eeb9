import ./matter { Matter }

fn cloud(cold: Matter, hot: Matter = Matter {}) -> Cell {
  var cell = Cell()
  cell.add_cold_gas(cold)
  cell.add_hot_gas(hot)
  cell
}

expect verdict_on(Cell()) == :empty
expect verdict_on(cloud(Matter { hydrogen: 999_999 })) == :thin
expect verdict_on(cloud(Matter { hydrogen: 999_999 }, Matter { hydrogen: 1 })) == :hot
expect verdict_on(cloud(Matter { hydrogen: 1_000_000 })) == :ready

expect ash_percent(Cell()) == "0.00%"
expect ash_percent(cloud(Matter { hydrogen: 990_001, iron: 9_999 })) == "0.99%"
expect ash_percent(cloud(Matter { hydrogen: 989_500, oxygen: 10_000, carbon: 500 })) == "1.05%"
