// The crack rule as a player sees it: by the limit in the corner, and the figures beside the eggs.
import test_tabs { BrowserTab, css, open_tab }
import ./helpers/drawn { drawn_rig }
import ./helpers/opening { open_with_rig }
import ./helpers/panel { choose_level }
import ./helpers/picture { crack_red, ink_brown }
import ./helpers/words { Reader, label_color, texts_with, words_with }
import ./picture/lettering { Lettering }
import ./rules/delivery { Delivery }
import ./rules/levels {
  first_crossing, half_and_half, high_pasture, levels, needle, thin_shells, three_farms, toll,
}
import ./rules/rig { Rig, rig_of }

with test_tabs

// The 4035 of "Egg 1: 4,035 g".
fn figure_in(label: Str) -> Int {
  words = label.words().list()
  words[words.size - 2].replace(",", "").to_int() else panic("a label ends with a figure in g")
}

fn shown_limit(tab: BrowserTab) -> Int { figure_in(tab.texts(css(".limit"))[0]) }

test "each of the seven canyons shows its own limit" {
  tab = open_tab("/")
  shown = levels.map(level => {
    choose_level(tab, level.name)
    shown_limit(tab)
  })

  expect shown == [30, 18, 35, 35, 9, 35, 35]
}

// A rig whose last bed stops the first egg at this many g. A level bed at rest makes 5 g of each
// meter's fall. No canyon lets a bed go low enough for 36 g that way, so those two are tight.
fn rig_that_jolts(wanted: Int) -> Rig {
  match wanted {
    9 => rig_of([(600, 610, 38)])
    10 => rig_of([(600, 610, 37)])
    18 => rig_of([(520, 720, 0)])
    19 => rig_of([(520, 700, 0)])
    30 => rig_of([(580, 480, 0)])
    31 => rig_of([(580, 460, 0)])
    35 => rig_of([(450, 950, 55), (690, 580, 0)], ropes: [(0, 1)], interval: 300)
    36 => rig_of([(450, 950, 55), (690, 570, 0)], ropes: [(0, 1)], interval: 300)
    else => panic("a new limit needs two new rigs")
  }
}

test "in each canyon, an egg survives the limit that's shown, and cracks at 1 g more"
    with Lettering = Reader {} {
  set_time_limit(300s)
  level = levels[each(0..levels.size)]
  limit = shown_limit(open_with_rig(level, level.start))
  for (jolt, color, cracks) in [(limit, ink_brown, 0), (limit + 1, crack_red, 1)] {
    built = rig_that_jolts(jolt)
    landing = Delivery(level.canyon, built).finished().eggs[0].landings[built.beds.size - 1]
    tab = open_with_rig(level, built)
    label =
      words_with(" g").max_by(word => figure_in(word.text)) else panic("the landing has a label")
    expect label.text == "{jolt} g" and label_color(tab, label) == color

    tab.type("Replay position", "{landing.tick + 1}")
    expect shown_limit(tab) == limit
    expect tab.texts(css(".tally .broken")) == ["{cracks} broken"]
    expect texts_with(" g") == List.filled(cracks, "Egg 1: {jolt} g")
    expect tab.texts(css("tbody tr:first-child > :last-child")) == ["{jolt} g"]
    expect tab.count(css(".over")) == cracks
    tab.close()
  }
}

// The page runs the rules as JavaScript, and this test runs them natively.
test "with a drawn rig in each canyon, the counts, the log and the labels tell one story"
    with Lettering = Reader {} {
  set_time_limit(300s)

  // Most of these seeds deliver some eggs and break the rest, and the last strands them.
  (level, seed) = each(
    (first_crossing, 0),
    (needle, 4),
    (half_and_half, 9),
    (toll, 11),
    (thin_shells, 9),
    (high_pasture, 11),
    (three_farms, 11),
    (three_farms, 1),
  )
  built = drawn_rig(level, u32(seed))
  tab = open_with_rig(level, built)
  limit = shown_limit(tab)
  end = Delivery(level.canyon, built).finished().tick
  for tick in [end, end / 3, end * 2 / 3] {
    var delivery = Delivery(level.canyon, built)
    delivery.run_until(tick)
    tab.type("Replay position", "{tick}")

    tally = delivery.tally()
    counts = [
      ("waiting", tally.waiting),
      ("flying", tally.flying),
      ("delivered", tally.delivered),
      ("broken", tally.broken),
    ]
    expect tab.texts(css(".tally li")) == counts.map(((kind, count)) => "{count} {kind}")
    for (kind, count) in counts { expect tab.count(css(".carton .{kind}")) == count }

    nests = level.canyon.nests
    expect texts_with(" of ")
      == List.filled_by(nests.size, nest => "{delivery.count_in(nest)} of {nests[nest].wants}")

    hardest = tab.texts(css("tbody tr > :last-child")).map(text => figure_in(text))
    fates = tab.texts(css("tbody tr > :nth-child(2)"))
    expect fates.map(fate => fate.starts_with("Cracked")) == hardest.map(jolt => jolt > limit)
    expect hardest.count(jolt => jolt > limit) == tally.broken

    labels = texts_with(" g")
    expect labels.sum(label => eggs_in(label)) == tally.broken
    expect labels.all(label => figure_in(label) > limit and hardest.has(figure_in(label)))
  }
}

// How many eggs a crack's label speaks for. It begins as "Egg 1:", "Eggs 1, 2:" or "4 eggs:".
fn eggs_in(label: Str) -> Int {
  words = label.cut(':').0.words().list()
  words[0].to_int() else (words.size - 1)
}
