import ../helpers/samples { farmers_rig }
import ./design { Design }
import ./levels { first_crossing, half_and_half, three_farms, toll }
import ./rig { rig_of }

// What can be wrong with a rig or a score. Each leaves the text as JSON.
type Damage = replaced(json.Sample) | too_big | too_small | not_whole | mismatched | crowded

fn damaged_rig(damage: Damage) -> Text {
  bed = `{"x":900,"y":500}`
  beds = match damage {
    :replaced(sample) => return sample.tree().json()
    :too_big => `{"x":900,"y":500,"tilt":86}`
    :too_small => `{"x":429,"y":500}`
    :not_whole => `{"x":900.5,"y":500}`
    :mismatched => `{"x":900,"y":500,"partner":7}`
    :crowded => List.filled(7, bed).join(",")
  }

  `{"interval":80,"beds":[` + beds + "]}"
}

fn damaged_score(damage: Damage) -> Text {
  match damage {
    :replaced(sample) => "[{sample.tree().json()}]"
    :too_big => "13"
    :too_small => "-1"
    :not_whole => "5.5"
    :mismatched => `"5"`
    :crowded => "99999999999999999999999"
  }
}

// The damage to one canyon's parts, which is none for a part that's sound.
data Harm { rig: Damage?, drafts: [Damage?; 2], best: Damage? }

test "whichever parts of a save are damaged, just those are dropped" (harms: [Harm; 3]) {
  var left = Progress { open: "toll" }, is_damaged = false
  var rigs = List<Text>(), drafts = List<Text>(), best = List<Text>()
  for index, harm in harms {
    level = [first_crossing, toll, three_farms][index]
    name = json.quote(level.id) + ":"
    rigs.push(name + (harm.rig.map(it => damaged_rig(it)) else json.encode(farmers_rig(level))))
    if harm.rig is none { left.rigs[level.id] = farmers_rig(level) }
    best.push(name + (harm.best.map(it => damaged_score(it)) else "{index * 6}"))
    if harm.best is none { left.best[level.id] = index * 6 }

    var earlier = List<Text>()
    left.drafts[level.id] = []
    for tilt, damage in harm.drafts {
      draft = rig_of([(900, 500, tilt)])
      earlier.push(damage.map(it => damaged_rig(it)) else json.encode(draft))
      if damage is none { left.drafts[level.id].push(draft) }
    }

    drafts.push("{name}[{earlier.join(",")}]")
    if harm != (Harm { rig: none, drafts: [none, none], best: none }) { is_damaged = true }
  }

  saved = `{"open":"toll","rigs":{`
    + rigs.join(",")
    + `},"drafts":{`
    + drafts.join(",")
    + `},"best":{`
    + best.join(",")
    + "}}"
  expect read_save(saved) == Reading { kept: left, has_dropped: is_damaged }
  expect read_save(json.encode(left)) == Reading { kept: left }
}

test "a whole list or table that's damaged doesn't cost the others" {
  damaged = each(
    `"open":5`,
    `"rigs":[]`,
    `"rigs":"x"`,
    `"drafts":7`,
    `"drafts":{"toll":{}}`,
    `"best":true`,
    `"rigs":{"toll":{"interval":80,"interval":90,"beds":[]}}`,
    `"rigs":{"toll":` + "[".repeat(500) + "]".repeat(500) + "}",
  )
  left = Progress { best: Map.of([("toll", 5)], it => (Text(it.0), it.1)) }
  expect read_save(`{"best":{"toll":5},` + damaged + "}")
    == Reading { kept: left, has_dropped: true }
}

test "a save with nothing left in it can't be read" {
  saved = each("", "null", "[]", "12", `{"rigs":`, `{"rigs":5}`, `{"best":{"toll":13}}`)
  expect read_save(saved) is none
}

test "an empty save, a later version's and a score of 7.0 aren't damaged" {
  later = `{"stars":3,"rigs":{"moon":{"interval":80,"beds":[{"x":1,"y":1}]}}}`
  expect read_save(`{}`) == Reading {}
  expect read_save(later) is some(reading)
    and reading.kept.rigs.has("moon")
    and not reading.has_dropped
  expect read_save(`{"best":{"toll":7.0}}`) is some(reading)
    and reading.kept.best.get("toll") == 7
    and not reading.has_dropped
}

// Copies of Half and Half, each with a rig, a draft and a score. The odd ones were received.
fn with_added(count: Int) -> Progress {
  var all = Progress { best: Map.of([("toll", 5)], it => (Text(it.0), it.1)) }
  for number in 0..count {
    (id, level) = ("added-{number}", half_and_half)
    senders_rig = if number % 2 == 1 { some(farmers_rig(level)) } else { none }
    all.canyons[id] = Added { design: Design("Canyon {number}", level.canyon), senders_rig }
    all.rigs[id] = rig_of([(900, 500, number)])
    all.drafts[id] = [Rig()]
    all.best[id] = number % 13
  }

  all
}

fn without(take all: Progress, id: Str) -> Progress {
  _ = all.canyons.swap_remove(id)
  _ = all.rigs.swap_remove(id)
  _ = all.drafts.swap_remove(id)
  _ = all.best.swap_remove(id)
  all
}

test "a damaged canyon is dropped with its rigs and score, and costs nothing else" {
  (right, wrong) = each(
    (`"limit":35`, `"limit":99`),
    (`"limit":35`, `"limit":"x"`),
    (`"limit":35,`, ""),
    (`"limit":35`, `"limit":35,"speckled_egg":13`),
    (`"limit":35`, `"limit":35,"speckled_egg":"x"`),
    (`"left":430`, `"left":2000`),
    (`[1500,70]`, `[1000,150]`),
    (`"wants":6`, `"wants":7`),
    (`"x":540`, `"x":5400`),
    (`"tilt":14`, `"tilt":140`),
  )
  all = with_added(20)
  part = json.encode(all.canyons["added-7"])
  saved = json.encode(all).replace(part, part.replace(right, wrong))
  expect read_save(saved) == Reading { kept: without(all, "added-7"), has_dropped: true }
  expect read_save(saved)?.kept.canyons.keys() == all.canyons.keys().filter(id => id != "added-7")
  expect read_save(json.encode(all)) == Reading { kept: all }
}

test "a twenty-first canyon is damage, and so is one that takes the id of one of the seven" {
  var posing = with_added(2)
  posing.canyons["toll"] = posing.canyons["added-0"]
  expect read_save(json.encode(posing)) == Reading { kept: with_added(2), has_dropped: true }
  expect read_save(json.encode(with_added(21)))
    == Reading { kept: with_added(20), has_dropped: true }
}

test "a rig that an added canyon doesn't allow is damage, but a made canyon's draft isn't" {
  (outside, sound) = (rig_of([(2000, 500, 0)]), with_added(2))
  var edited = copy sound
  edited.drafts["added-0"].push(outside)
  expect read_save(json.encode(edited)) == Reading { kept: edited }
  expect edited.drafts_for(edited.level("added-0") else panic("it's there")) == [Rig()]

  var damaged = copy sound, left = copy sound
  damaged.drafts["added-1"].push(outside)
  damaged.rigs["added-0"] = outside
  _ = left.rigs.swap_remove("added-0")
  expect read_save(json.encode(damaged)) == Reading { kept: left, has_dropped: true }
}
