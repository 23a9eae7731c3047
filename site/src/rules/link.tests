import ../helpers/drawn { drawn_design }
import ../helpers/samples { farmers_rig, four_and_eight }
import ./canyon { Nest, Zone }
import ./levels { half_and_half, levels }
import ./rig { rig_of }

test "each of the seven canyons can be sent with the farmer's rig, and not with the first one" {
  level = levels[each(0..levels.size)]
  parcel = Parcel { design: Design(level.name, level.canyon), rig: farmers_rig(level) }
  expect open(pack(parcel)) == parcel
  expect open(pack(Parcel { ..parcel, rig: level.start })) is none
}

test "a link holds exactly what was put in it" (seed: u32, name: Text) {
  parcel = Parcel {
    design: Design { ..drawn_design(seed), name },
    rig: farmers_rig(levels[seed % 7]),
  }

  expect unpack(pack(parcel)) == parcel
}

test "a link that was made by the first version to have them still opens" {
  pieces = [
    "bh29bHsiZGVzaWduIjp7Im5hbWUiOiI8Yj7Fu8OzxYJ3PC9iPiAmIPCfpZoiLCJsaW1pdCI6MzUsIm1heF9iZWRzIjo0",
    "LCJtYXhfcm9wZXMiOjEsInpvbmUiOnsibGVmdCI6NDMwLCJyaWdodCI6MTY5MCwiYm90dG9tIjozODAsInRvcCI6MTAw",
    "MH0sImNvcm5lcnMiOltbMTA4MCw3MF0sWzExMzAsMjAwXSxbMTQ1MCwyMDBdLFsxNTAwLDcwXSxbMTc0MCw3MF0sWzE4",
    "MTAsMjIwXSxbMTgwMCwzODBdLFsyNDAwLDM4MF1dLCJuZXN0cyI6W3sieCI6MTI5MCwieSI6MjAwLCJ3YW50cyI6NH0s",
    "eyJ4IjoxOTgwLCJ5IjozODAsIndhbnRzIjo4fV19LCJyaWciOnsiYmVkcyI6W3sieCI6NTMwLCJ5Ijo4NDAsInRpbHQi",
    "OjE3LCJwYXJ0bmVyIjoxfSx7IngiOjk1MCwieSI6NzEwLCJ0aWx0IjoxNSwicGFydG5lciI6MH1dLCJpbnRlcnZhbCI6",
    "NzV9fQ",
  ]
  expect open(pieces.join("")) == four_and_eight()
}

test "a link that's cut short anywhere, or has any one character changed, opens nothing" {
  set_time_limit(120s)
  var parcel = four_and_eight()
  if each(false, true) { parcel.design.speckled_egg = 1 }
  text = pack(parcel)
  expect open(text) == parcel
  for at in 0..text.size {
    expect open(text[..at]) is none
    for byte in u8(32)..127 {
      if byte != text[at] {
        expect open("{text[..at]}{Char(byte)}{text[at + 1..]}") is none
      }
    }
  }
}

test "a well-formed link opens nothing if it breaks a rule, or doesn't deliver all twelve" {
  var parcel = four_and_eight()
  expect open(pack(parcel)) == parcel
  match each(0..9) {
    0 => parcel.design.limit = 14
    1 => parcel.design.nests[1].wants = 9
    2 => parcel.rig = farmers_rig(half_and_half)
    3 => parcel.design.limit = 61
    4 => parcel.design.name = ""
    5 => parcel.design.max_ropes = 0
    6 => parcel.design.zone.left = 600
    7 => parcel.design.corners[0] = (Int.max_value(), 70)
    else => parcel.rig.mount(Int.min_value(), 500, 0)
  }

  expect open(pack(parcel)) is none
}

test "a link keeps its speckled egg, and opens only if the rig gets that one across too" {
  plan = Design { ..Design("Spots", half_and_half.canyon), speckled_egg: 2 }
  parcel = Parcel { design: plan, rig: farmers_rig(half_and_half) }
  expect open(pack(parcel)) == parcel

  // Egg 3 lands at 18 g, and there's no egg 0 or 13.
  for number in [3, 0, 13] {
    expect open(pack(Parcel { ..parcel, design: Design { ..plan, speckled_egg: number } })) is none
  }
}

test "the first version's check passes a link only if it has no speckled egg" {
  var parcel = four_and_eight()
  for number in [none, some(1), some(12)] {
    parcel.design.speckled_egg = number
    bytes = codec.from_base64_exact(pack(parcel), codec.base64_url_safe) else panic("it's base64")
    expect (bytes.be32(0) == crc.crc32(0, bytes[4..])) == (number is none)
  }
}

// JSON spells a control character in six bytes, and no other in more.
test "the longest link leaves 600 of its 2,000 characters for the page's address" {
  longest = Design {
    name: "\u{1}".repeat(30),
    limit: 60,
    max_beds: 6,
    max_ropes: 3,
    zone: Zone { left: 2260, right: 2260, bottom: 1000, top: 1000 },
    corners: List.filled(20, (2400, 1000)),
    nests: List.filled(3, Nest { x: 2200, y: 1000, wants: 10 }),
    speckled_egg: 12,
  }

  rig = rig_of([(2260, 1000, -85); 6], ropes: [(0, 1), (2, 3), (4, 5)], interval: 300)
  expect pack(Parcel { design: longest, rig }).size < 1400
}
