// Each person's head and body, in tiles.
import colors { Color }
import ../drawing/geometry { rectangle }
import ../drawing/mosaic { Tile, by_color }
import ../drawing/paint { hex }
import ../drawing/piece { Art, plain_art }
import ../rules/crew { Person, everyone }
import ./rope { grout }

pub const skin = hex("#c4835a")

// These face right. h is a hat, k is hair or an eye, s is skin, and a and b are dyed wool.
const standing = """
  ...hhh...
  ..aaaaa..
  .hhhhhhh.
  ..kssks..
  ..kssss..
  ...sss...
  ...aaa...
  ..aaaaa..
  ..aaaaa..
  ..bbbbb..
  ..aaaaa..
  ..ahaha..
  ..aaaaa..
  .aaaaaaa.
  .bbbbbbb.
  .h.h.h.h.
  """

const seated = """
  .........
  .aaaaaaa.
  ..bbbbb..
  ..kssks..
  ..kssss..
  ..ksss...
  .k.bbb...
  .kbbbbb..
  .kbbbbb..
  .kbhbhb..
  ..bbbbb..
  ..bbbbb..
  ..aaaaa..
  .aaaaaaa.
  .aaaaaaa.
  .aaaaaaaaa.
  hbhbhbhbhbh
  aaaaaaaaaaa
  """

const dyes = ["#d8383c", "#1fa39a", "#e8702a", "#d0468c", "#58a840"].map(code => hex(code))

pub data Outfit { body: Art, sleeve: Color, is_seated: Bool }

pub const outfits = Map.of(everyone, person => (person, outfit(person)))

fn outfit(person: Person) -> Outfit {
  number = Int(person.role) + Int(person.side)
  (main, trim) = (dyes[number % dyes.size], dyes[(number + 1) % dyes.size])
  is_seated = person.role is :first_twister | :second_twister
  Outfit {
    body: tiled(if is_seated { seated } else { standing }, main, trim),
    sleeve: main,
    is_seated,
  }
}

// The origin is at the hip.
fn tiled(picture: Str, main: Color, trim: Color) -> Art {
  var bed = List<Tile>(), face = List<Tile>()
  for row, line in picture.lines() {
    for column, code in line.bytes {
      color = match code {
        'h' => hex("#f1e6cf")
        'k' => hex("#241a1e")
        's' => skin
        'a' => main
        'b' => trim
        else => continue
      }

      (left, top) = ((F64(column) - 4.5) * 60.0, F64(row) * 60.0 - 940.0)
      bed.push(Tile { corners: rectangle(left - 13.0, top - 13.0, 86.0, 86.0), color: grout })
      face.push(Tile { corners: rectangle(left + 2.0, top + 2.0, 56.0, 56.0), color })
    }
  }

  plain_art(by_color(bed + face))
}
