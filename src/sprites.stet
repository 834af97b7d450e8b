// The pixel art. Each letter is a color from `paint`, and a dot is left clear.
import ./camera
import ./picture { Rgb, rgb }
import ./quay { Berth }

// How many of a boat's rows are below her waterline.
pub const rows_under_water = 2

pub fn paint(letter: u8) -> Rgb? {
  match letter {
    'w' => rgb(0xe8e8e0)  // white
    'g' => rgb(0x9aa0a8)  // gray
    'k' => rgb(0x16202c)  // glass
    'u' => rgb(0x9c3028)  // the paint below the waterline
    'o' => rgb(0xf09020)
    'y' => rgb(0xffd830)
    'b' => rgb(0x3c78d8)
    'r' => rgb(0xd84038)
    'e' => rgb(0x38a060)
    't' => rgb(0xb87c44)  // timber
    'p' => rgb(0xe880b0)
    's' => rgb(0xf0c098)  // skin
    else => none
  }
}

pub fn boat(berth: Berth) -> List<Str> {
  match berth {
    :marigold => [
      "........g........",
      "....wwwwg........",
      "....wkkwg........",
      "....wwwwg.tt....o",
      "ooooooooooooooooo",
      "oooooooooooooooo.",
      ".uuuuuuuuuuuuuu..",
      "..uuuuuuuuuuuu...",
    ]
    :pip => [
      "g..........",
      "rwwwwwwwwww",
      "rrrrrrrrrr.",
      ".uuuuuuuu..",
      "..uuuuuu...",
    ]
    :osprey => [
      "..........g.......",
      "..........g.......",
      "..........g.......",
      "..........g.......",
      "....bbbbbbg.......",
      "..........g.......",
      ".....wkwkwww......",
      "wwwwwwwwwwwwwwwwww",
      ".wwwwwwwwwwwwwww..",
      "...bbbbbbbbbbb....",
      ".......bbbb.......",
    ]
    :provider => [
      "..o.......g.....",
      "..oo....wwwww...",
      "..o.o...wkwkw...",
      "..o..ee.wwwww.bb",
      "bbbbbbbbbbbbbbbb",
      "bbbbbbbbbbbbbbb.",
      ".uuuuuuuuuuuuuu.",
      "..uuuuuuuuuuuu..",
    ]
    :wren => [
      "......t....",
      "......t....",
      "......t....",
      "..rrrrt....",
      "......t....",
      "ttttttttttt",
      "eeeeeeeeee.",
      ".wwwwwwww..",
      "...wwww....",
    ]
    :gin_fizz => [
      ".......g........",
      "......wwwwww....",
      "....wwkkwkkw....",
      "wwwwwwwwwwwwwwww",
      "..pppppppppppppp",
      "...uuuuuuuuuuuu.",
      ".....uuuuuuuuu..",
    ]
  }
}

// The hand, in oilskins, facing east.
pub type Pose = standing | striding | gathered | heaving

pub table hand(pose: Pose) -> [Str; 5] {
  :standing => [".y.", ".s.", "yyy", ".y.", "g.g"]
  :striding => [".y.", ".s.", "yy.", ".yy", "g.g"]
  :gathered => [".y.", ".s.", ".yy", "yy.", ".g."]
  :heaving  => ["...", ".y.", ".s.", "yyy", "g.g"]
}

// She's heading east.
pub const ferry: List<Str> = [
  "........rr....g...........",
  "....wwwwwwwwwwwwwww.......",
  "..wwywywywywywywywwww.....",
  "rrrrrrrrrrrrrrrrrrrrrrrrrr",
  "gggggggggggggggggggggggg..",
]

test "each boat is drawn as long as she is" {
  berth = each(Berth.all)
  expect boat(berth)
    .all(row => (F64(row.size) * camera.meters_per_pixel).is_near(berth.length, 0.001))
}
