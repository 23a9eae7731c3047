// The part of a link that holds a canyon and a rig that wins it. It's their JSON after its CRC-32,
// in base64. Links that have been sent can't be called back, so this format has to stay readable.
import codec
import crc
import json { Json }
import ./delivery { Delivery, dozen }
import ./design { Design }
import ./rig { Rig }

pub data Parcel { design: Design, rig: Rig }
pub Parcel is Json { is_saved = true }

// A version from before speckled eggs would skip that field, and open a different canyon. So such a
// link's sum has another start, and that version opens nothing.
fn checksum(parcel: Parcel, body: [u8]) -> u32 {
  crc.crc32(if parcel.design.speckled_egg is none { 0 } else { 1 }, body)
}

pub fn pack(parcel: Parcel) -> Text {
  claim unpack(result) == parcel

  body = json.encode(parcel)
  var bytes = List<u8>()
  bytes.put_be32(checksum(parcel, body))
  bytes.extend(body)
  codec.base64_url(bytes)
}

fn unpack(text: Str) -> Parcel? {
  bytes = try codec.from_base64_exact(text, codec.base64_url_safe)
  sum = try bytes.be32(0)
  parcel = try json.try_decode<Parcel>(try bytes[4..].utf8())
  if sum == checksum(parcel, bytes[4..]) { parcel } else { none }
}

spec fn is_won(parcel: Parcel) -> Bool {
  land = parcel.design.canyon()
  land.allows(parcel.rig)
    and Delivery(land, parcel.rig).finished().eggs.count(egg => egg.state is :delivered(_)) == 12
}

// Returns none if it's damaged, breaks a rule or can't be won with its rig.
pub fn open(text: Str) -> Parcel? {
  claim if result is some(parcel) {
    unpack(text) == parcel and parcel.design.fault() is none and is_won(parcel)
  }

  claim if unpack(text) is some(parcel) and parcel.design.fault() is none and is_won(parcel) {
    result == parcel
  }

  parcel = try unpack(text)
  if parcel.design.fault_with(parcel.rig) is not none { return none }
  delivered = Delivery(parcel.design.canyon(), parcel.rig).finished().tally().delivered
  if delivered == dozen { parcel } else { none }
}
