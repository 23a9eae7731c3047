// Each egg's story, in words.
import fields
import ./canyon { Canyon }
import ./delivery { Delivery }
import ./egg { Egg, Landing }
import ./rig { bed_name }
import ./route

pub data Story { number: Int, fate: Text, beds: Text, hardest: Int }
pub Story is fields.Fields

pub fn stories(delivery: Delivery) -> List<Story> {
  List.filled_by(delivery.eggs.size, index => {
    egg = delivery.eggs[index]
    Story {
      number: index + 1,
      fate: fate_of(egg, delivery.canyon),
      beds: route.course(egg)
        .map(((bed, cushion)) => "{bed_name(bed)} {cushion.label}")
        .join(" → "),
      hardest: egg.landings.map(landing => landing.jolt()).max() else 0,
    }
  })
}

fn fate_of(egg: Egg, land: Canyon) -> Text {
  match egg.state {
    :queued => "Waiting"
    :flying => "Flying"
    :stranded => "Waiting to be fetched"
    :delivered(nest) => "Delivered to the {land.nest_name(nest)}"
    :broken => "Cracked on {place_name(land, egg.crack() else panic("a broken egg has a crack"))}"
  }
}

fn place_name(land: Canyon, landing: Landing) -> Text {
  match landing.target {
    :bed(bed) => "trampoline {bed_name(bed)}"
    :nest(nest) if landing.cushion == :hard => "the lid of the {land.nest_name(nest)}"
    :nest(nest) => "the straw of the {land.nest_name(nest)}"
    :underside(nest) => "the underside of the {land.nest_name(nest)}"
    :rock => "the rock"
  }
}
