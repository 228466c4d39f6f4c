const lonely_athlete = Visit { male: 1, stamps: 14, hens: 0, decoys: 0 }
const ordinary_with_decoys = Visit { male: 2, stamps: 9, hens: 0, decoys: 3 }

expect of(Visit { male: 0, stamps: 10, hens: 3, decoys: 2 }, 60) == 10 * 40 + 11 * 60

test "three decoys win over a hen who copies, but not one who mostly judges for herself" {
  expect favorite([lonely_athlete, ordinary_with_decoys], 60) == 2
  expect favorite([lonely_athlete, ordinary_with_decoys], 10) == 1
}
