test "a share is taken from every element, and the rounding stays behind" {
  var cloud = Matter { hydrogen: 1000, oxygen: 59, carbon: 30, iron: 9 }
  expect cloud.set_aside(100) == Matter { hydrogen: 100, oxygen: 5, carbon: 3, iron: 0 }
  expect cloud == Matter { hydrogen: 900, oxygen: 54, carbon: 27, iron: 9 }
}

test "setting aside the whole leaves nothing" {
  var cloud = Matter { hydrogen: 7, oxygen: 3, carbon: 2, iron: 1 }
  expect cloud.set_aside(whole).mass() == 13
  expect cloud == Matter {}
}

test "fusion turns hydrogen into ash of the same mass" {
  var star = Matter { hydrogen: 2000, oxygen: 4 }
  star.fuse(50, :iron)
  expect star == Matter { hydrogen: 1900, oxygen: 4, iron: 100 }
}
