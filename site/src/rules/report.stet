// Each egg's story, in words.
import fields
import ./canyon { Canyon }
import ./delivery { Delivery }
import ./egg { Egg, Landing }
import ./rig { bed_name }
import ./route

pub data Story { number: Int, fate: Text, beds: Text, hardest: Int }
pub Story is fields.Fields

pub fn stories(delivery: Delivery) -> List<Story> {
  List.filled_by(delivery.eggs.size, index => {
    egg = delivery.eggs[index]
    Story {
      number: index + 1,
      fate: fate_of(egg, delivery.canyon),
      beds: route.course(egg)
        .map(((bed, cushion)) => "{bed_name(bed)} {cushion.label}")
        .join(" → "),
      hardest: egg.landings.map(landing => landing.jolt()).max() else 0,
    }
  })
}

fn fate_of(egg: Egg, land: Canyon) -> Text {
  match egg.state {
    :queued => "Waiting"
    :flying => "Flying"
    :stranded => "Waiting to be fetched"
    :delivered(nest) => "Delivered to {nest_name(land, nest)}"
    :broken => "Cracked on {place_name(land, egg.crack() else panic("a broken egg has a crack"))}"
  }
}

fn place_name(land: Canyon, landing: Landing) -> Text {
  match landing.target {
    :bed(bed) => "trampoline {bed_name(bed)}"
    :nest(nest) if landing.cushion == :hard => "the lid of {nest_name(land, nest)}"
    :nest(nest) => "the straw of {nest_name(land, nest)}"
    :rock => "the rock"
  }
}

fn nest_name(land: Canyon, nest: Int) -> Text {
  if land.nests.size == 1 { return "the nest" }
  if nest == 0 { return "the near nest" }
  if nest == land.nests.size - 1 { "the far nest" } else { "the middle nest" }
}
