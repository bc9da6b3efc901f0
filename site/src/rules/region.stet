// The made-up region that the trains serve.

// A train stands longer at a larger station, which gives people time to change.
pub table Rank | dwell_minutes: Int {
  village      | 1
  junction     | 3
  city         | 4
}

// x runs east and y runs south, in kilometers.
pub table Town | title: Str   | x: Int | y: Int | rank: Rank | population: Int {
  averne       | "Averne"     | 70     | 48     | :city      | 120_000
  brightling   | "Brightling" | 35     | 44     | :junction  | 55_000
  corvale      | "Corvale"    | 54     | 17     | :junction  | 50_000
  dunmere      | "Dunmere"    | 90     | 19     | :junction  | 50_000
  eskby        | "Eskby"      | 106    | 47     | :city      | 80_000
  fennick      | "Fennick"    | 86     | 80     | :junction  | 50_000
  galemouth    | "Galemouth"  | 49     | 77     | :city      | 85_000
  hollin       | "Hollin"     | 52     | 42     | :village   | 24_000
  ivel         | "Ivel"       | 78     | 32     | :village   | 24_000
  juniper      | "Juniper"    | 88     | 49     | :village   | 22_000
  kestle       | "Kestle"     | 61     | 64     | :village   | 24_000
  larkfield    | "Larkfield"  | 41     | 28     | :village   | 26_000
  marrow       | "Marrow"     | 72     | 12     | :village   | 22_000
  nettle       | "Nettle"     | 102    | 31     | :village   | 22_000
  otterly      | "Otterly"    | 102    | 68     | :village   | 26_000
  pellam       | "Pellam"     | 68     | 84     | :village   | 26_000
  quill        | "Quill"      | 38     | 62     | :village   | 24_000
  rushey       | "Rushey"     | 18     | 39     | :village   | 26_000
  saltings     | "Saltings"   | 10     | 23     | :village   | 30_000
  thornby      | "Thornby"    | 31     | 9      | :village   | 30_000
  upfell       | "Upfell"     | 111    | 9      | :village   | 28_000
  vesper       | "Vesper"     | 124    | 43     | :village   | 24_000
  wyndle       | "Wyndle"     | 137    | 29     | :village   | 26_000
  yarrow       | "Yarrow"     | 122    | 66     | :village   | 26_000
  zennet       | "Zennet"     | 135    | 81     | :village   | 30_000
}

// Trains run at 100 km/h, and lose two minutes in starting and stopping.
pub fn running_minutes(from: Town, to: Town) -> Int {
  // The distance is rounded down to a kilometer, and the time up to a minute.
  spec squared = (to.x - from.x) * (to.x - from.x) + (to.y - from.y) * (to.y - from.y)
  claim any distance: Size {
    distance * distance <= squared < (distance + 1) * (distance + 1)
      and (result - 3) * 100 < distance * 60 <= (result - 2) * 100
  }

  claim result >= 2

  (east, south) = (to.x - from.x, to.y - from.y)
  kilometers = (east * east + south * south).isqrt()
  2 + (kilometers * 60).ceil_div(100)
}

pub proof fn both_ways_are_as_quick(a: Town, b: Town) {
  claim running_minutes(a, b) == running_minutes(b, a)
}

expect running_minutes(:averne, :juniper) == 13
expect running_minutes(:juniper, :averne) == 13
