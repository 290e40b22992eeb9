test "a share is taken from every element, and the rounding stays behind" {
  var cloud = Matter { hydrogen: 1000, oxygen: 59, carbon: 30, iron: 9 }
  expect cloud.set_aside(100) == Matter { hydrogen: 100, oxygen: 5, carbon: 3, iron: 0 }
  expect cloud == Matter { hydrogen: 900, oxygen: 54, carbon: 27, iron: 9 }
}

test "setting aside the whole leaves nothing" {
  var cloud = Matter { hydrogen: 7, oxygen: 3, carbon: 2, iron: 1 }
  expect cloud.set_aside(whole).mass() == 13
  expect cloud == Matter {}
}

test "fusion turns hydrogen into ash of the same mass" {
  var star = Matter { hydrogen: 2000, oxygen: 4 }
  star.fuse(50, :iron)
  expect star == Matter { hydrogen: 1900, oxygen: 4, iron: 100 }
}

test "a share takes the same share of what's yours, and of what's used" {
  var cloud = Matter { hydrogen: 9000, oxygen: 1000, yours: 4000, used: 1000 }
  expect cloud.set_aside(100) == Matter { hydrogen: 900, oxygen: 100, yours: 400, used: 100 }
  expect cloud == Matter { hydrogen: 8100, oxygen: 900, yours: 3600, used: 900 }
}

test "matter that's all yours stays all yours, however its elements are rounded" {
  var cloud = Matter { hydrogen: 1009, oxygen: 59, carbon: 39, iron: 9, yours: 1116, used: 1116 }
  part = cloud.set_aside(100)
  expect part.mass() == part.yours == part.used == 108
  expect cloud.mass() == cloud.yours == cloud.used == 1008
}
