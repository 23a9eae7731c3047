// The dotted lines, and their numbers.
import test_tabs { BrowserTab }
import ./helpers/drawn { drawn_rig }
import ./helpers/opening { open_made, open_with_rig }
import ./helpers/picture { canvas, crack_red, hue_of, paint_at, pixel_of }
import ./helpers/samples { farmers_rig }
import ./helpers/words { Reader, Word, label_on_a, overlapping_labels, words }
import ./picture/lettering { Lettering }
import ./picture/shapes { cream }
import ./rules/delivery { Delivery }
import ./rules/design { Design }
import ./rules/levels { half_and_half, high_pasture, thin_shells, three_farms, toll }
import ./rules/route

with test_tabs

// An egg's own number is written in ink, and a line's is pale.
fn numbers() -> List<Word> {
  words(in_color: cream).filter(word => word.text.to_int() is not none)
}

// Where the egg is at each tick of its flight, in centimeters.
fn path_of(outcome: Delivery, number: Str) -> List<(F64, F64)> {
  egg = outcome.eggs[(number.to_int() else panic("it's an egg's number")) - 1]
  route.hops(egg, outcome.canyon.start()).flat_map(hop => {
    places = List.filled_by(hop.ticks + 1, tick => hop.from.after(tick).place)
    places.map(place => (F64(place.x) / 4000.0, F64(place.y) / 4000.0))
  })
}

fn distance(path: [(F64, F64)], x: F64, y: F64) -> F64 {
  path.map(at => (at.0 - x).hypot(at.1 - y)).min() else panic("a path has a start")
}

// How far a number is from each of these eggs' lines.
fn gaps(outcome: Delivery, word: Word, eggs: [Str]) -> List<F64> {
  eggs.map(egg => distance(path_of(outcome, egg), F64(word.x), F64(word.y)))
}

fn expect_plainly_different(tab: BrowserTab) {
  hues = numbers().map(word => {
    (across, down) = pixel_of(tab, word.x, word.y)
    hue_of(tab.color_at(canvas(), across, down))
  })

  for index, hue in hues {
    for other in hues[..index] { expect 80.0 < (hue - other).abs() < 280.0 }
  }
}

test "in Thin Shells at 0.5 s, the 1 and the 5 are on their own lines, and the 3 is at its end"
    with Lettering = Reader {} {
  set_time_limit(120s)
  var built = farmers_rig(thin_shells)
  built.interval = 50
  outcome = Delivery(thin_shells.canyon, built).finished()
  tab = open_with_rig(thin_shells, built)
  tab.resize(each(1280, 390), 800)
  [one, three, five] = numbers().sorted_by(word => word.text) else panic("there are three lines")
  expect [one.text, three.text, five.text] == ["1", "3", "5"]
  for (word, others) in [(one, ["3", "5"]), (five, ["1", "3"])] {
    expect gaps(outcome, word, [word.text])[0] < 1.0
    expect gaps(outcome, word, others).all(gap => gap > 25.0)
  }

  end = path_of(outcome, "3").last() else panic("a path has an end")
  expect distance([end], F64(three.x), F64(three.y)) < 1.0
  expect outcome.eggs[2].landings.map(landing => landing.target) == [:bed(0)]

  // Whatever hid a number would be painted in place of its color.
  expect [one, three, five].map(word => paint_at(tab, word.x, word.y))
    == ["#aa4918", "#1879aa", "#247d12"]
  expect_plainly_different(tab)
  expect overlapping_labels() == []
}

test "with a drawn rig, a line that has a stretch to itself has its number there, in its own color"
    with Lettering = Reader {} {
  set_time_limit(300s)
  (level, seed) = each(
    (half_and_half, 9),
    (half_and_half, 45),
    (toll, 11),
    (high_pasture, 132),
    (three_farms, 11),
  )
  built = drawn_rig(level, u32(seed))
  outcome = Delivery(level.canyon, built).finished()
  tab = open_with_rig(level, built)
  tab.click("Egg 12, waiting")
  for width in [1280, 390] {
    tab.resize(width, 800)
    expect numbers().size > 1
    expect_plainly_different(tab)
    for word in numbers() {
      others = numbers().map(it => it.text).filter(text => text != word.text)
      paths = others.map(other => path_of(outcome, other))
      has_stretch = path_of(outcome, word.text)
        .any(((x, y)) => y < 1250.0 and paths.all(path => distance(path, x, y) > 60.0))
      if has_stretch {
        expect gaps(outcome, word, [word.text])[0] < 1.0
        expect gaps(outcome, word, others.map(text => text[..])).all(gap => gap > 9.0)
      }
    }
  }
}

// In Half and Half, egg 4 meets only A, as egg 3 does. Its 18 g there is too much for half a shell.
test "a speckled egg that cracks has a line of its own, and so does a plain egg that goes on"
    with Lettering = Reader {} {
  set_time_limit(120s)
  plan = Design { ..Design("Spots", half_and_half.canyon), speckled_egg: each(3, 4) }
  tab = open_made(plan, farmers_rig(half_and_half))
  expect numbers().map(word => word.text).sorted() == ["1", "3", "4"]
  expect label_on_a(tab) == ("18 g", crack_red)
}
