// The dotted lines, and their numbers.
import test_tabs { BrowserTab }
import ./helpers/opening { open_made, open_with_rig }
import ./helpers/picture { canvas, paint_at, pixel_of }
import ./helpers/words { Reader, Word, overlapping_labels, words, words_with }
import ./picture/lettering { Lettering }
import ./picture/shapes { cream }
import ./rules/delivery { Delivery }
import ./rules/design { Design }
import ./rules/levels { levels }
import ./rules/referee { drawn_rig }
import ./rules/route

with test_tabs

// An egg's own number is written in ink, and a line's is pale.
fn numbers() -> List<Word> {
  words(in_color: cream).filter(word => word.text.to_int() is not none)
}

// Where the egg is at each tick of its flight, in centimeters.
fn path_of(outcome: Delivery, number: Str) -> List<(F64, F64)> {
  egg = outcome.eggs[(number.to_int() else panic("it's an egg's number")) - 1]
  route.hops(egg, outcome.canyon.start()).flat_map(hop => {
    places = List.filled_by(hop.ticks + 1, tick => hop.from.after(tick).place)
    places.map(place => (F64(place.x) / 4000.0, F64(place.y) / 4000.0))
  })
}

fn distance(path: [(F64, F64)], x: F64, y: F64) -> F64 {
  path.map(at => (at.0 - x).hypot(at.1 - y)).min() else panic("a path has a start")
}

// How far a number is from each of these eggs' lines.
fn gaps(outcome: Delivery, word: Word, eggs: [Str]) -> List<F64> {
  eggs.map(egg => distance(path_of(outcome, egg), F64(word.x), F64(word.y)))
}

fn hue_of(tab: BrowserTab, word: Word) -> F64 {
  (across, down) = pixel_of(tab, word.x, word.y)
  color = tab.color_at(canvas(), across, down)
  (red, green, blue) = (F64(color.r), F64(color.g), F64(color.b))
  (3.0.sqrt() * (green - blue)).atan2(2.0 * red - green - blue).to_degrees()
}

fn expect_plainly_different(tab: BrowserTab) {
  hues = numbers().map(word => hue_of(tab, word))
  for index, hue in hues {
    for other in hues[..index] { expect 80.0 < (hue - other).abs() < 280.0 }
  }
}

test "in Thin Shells at 0.5 s, the 1 and the 5 are on their own lines, and the 3 is at its end"
    with Lettering = Reader {} {
  set_time_limit(120s)
  var built = copy levels[4].solution
  built.interval = 50
  outcome = Delivery(levels[4].canyon, built).finished()
  tab = open_with_rig(levels[4], built)
  tab.resize(each(1280, 390), 800)
  [one, three, five] = numbers().sorted_by(word => word.text) else panic("there are three lines")
  expect [one.text, three.text, five.text] == ["1", "3", "5"]
  for (word, others) in [(one, ["3", "5"]), (five, ["1", "3"])] {
    expect gaps(outcome, word, [word.text])[0] < 1.0
    expect gaps(outcome, word, others).all(gap => gap > 25.0)
  }

  end = path_of(outcome, "3").last() else panic("a path has an end")
  expect distance([end], F64(three.x), F64(three.y)) < 1.0
  expect outcome.eggs[2].landings.map(landing => landing.target) == [:bed(0)]

  // Whatever hid a number would be painted in place of its color.
  expect [one, three, five].map(word => paint_at(tab, word.x, word.y))
    == ["#aa4918", "#1879aa", "#247d12"]
  expect_plainly_different(tab)
  expect overlapping_labels() == []
}

test "with a drawn rig, a line that has a stretch to itself has its number there, in its own color"
    with Lettering = Reader {} {
  set_time_limit(300s)
  (index, seed) = each((2, 9), (2, 45), (3, 11), (5, 132), (6, 11))
  built = drawn_rig(levels[index], u32(seed))
  outcome = Delivery(levels[index].canyon, built).finished()
  tab = open_with_rig(levels[index], built)
  tab.click("Egg 12, waiting")
  for width in [1280, 390] {
    tab.resize(width, 800)
    expect numbers().size > 1
    expect_plainly_different(tab)
    for word in numbers() {
      others = numbers().map(it => it.text).filter(text => text != word.text)
      paths = others.map(other => path_of(outcome, other))
      has_stretch = path_of(outcome, word.text)
        .any(((x, y)) => y < 1250.0 and paths.all(path => distance(path, x, y) > 60.0))
      if has_stretch {
        expect gaps(outcome, word, [word.text])[0] < 1.0
        expect gaps(outcome, word, others.map(text => text[..])).all(gap => gap > 9.0)
      }
    }
  }
}

// In Half and Half, egg 4 meets only A, as egg 3 does. Its 18 g there is too much for half a shell.
test "a speckled egg that cracks has a line of its own, and so does a plain egg that goes on"
    with Lettering = Reader {} {
  set_time_limit(120s)
  plan = Design { ..Design("Spots", levels[2].canyon), speckled_egg: each(3, 4) }
  tab = open_made(plan, levels[2].solution)
  expect numbers().map(word => word.text).sorted() == ["1", "3", "4"]
  on_a = words_with(" g").min_by(word => word.x) else panic("the landing has a label")
  expect on_a.text == "18 g" and paint_at(tab, on_a.x, on_a.y + 17) == "#c81e1e"
}
