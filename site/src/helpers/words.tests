// Reading the words that are written in the picture.
import test_tabs { BrowserTab }
import ../picture/lettering { Lettering }
import ../picture/point { Point }
import ../picture/shapes { Pen, cream }
import ./picture { paint_at }

// A test that provides this is handed the picture's words, in place of the canvas.
pub data Reader {}

pub Reader is Lettering {
  fn wipe(self, _pen: Pen) {}
  fn write(self, _pen: Pen, _text: Str, _center: Point, _size: F64, _color: Str) {}
}

pub data Word { text: Text, x: Int, y: Int }

fn last_wipe() -> Int {
  Lettering.wipe.calls.last()?.start_index else panic("nothing has been painted")
}

// All that has been written on the canvas since it was last wiped.
pub fn words(in_color: Str? = none) -> List<Word> {
  wiped = last_wipe()
  calls = Lettering.write.calls.filter(call => call.start_index > wiped)
  calls.filter(call => in_color is none or in_color == call.args.color).map(call => {
    (x, y) = (call.args.center.x, 1350.0 - call.args.center.y)
    Word { text: call.args.text, x: x.round().to_int_clamped(), y: y.round().to_int_clamped() }
  })
}

pub fn words_with(part: Str) -> List<Word> { words().filter(word => word.text.contains(part)) }
pub fn texts_with(part: Str) -> List<Text> { words_with(part).map(word => word.text) }

// The color of the label that a word is on. This looks above its letters, and inside its edge.
pub fn label_color(tab: BrowserTab, word: Word) -> Text {
  above_letters = 17
  paint_at(tab, word.x, word.y + above_letters)
}

// The figure over the leftmost landing, which is on trampoline A, and its label's color.
pub fn label_on_a(tab: BrowserTab) -> (Text, Text) {
  label = words_with(" g").min_by(word => word.x) else panic("the landing has a label")
  (label.text, label_color(tab, label))
}

// Each pair of labels whose letters overlap. Only a label's letters are pale, and in any font
// they're at least half as wide as they're high.
pub fn overlapping_labels() -> List<Text> {
  wiped = last_wipe()
  labels = Lettering.write.calls.filter(it => it.start_index > wiped and it.args.color == cream)
  var found = List<Text>()
  for index, later in labels {
    for earlier in labels[..index] {
      (a, b) = (earlier.args, later.args)
      widths = (F64(a.text.char_count()) * a.size + F64(b.text.char_count()) * b.size) / 2.0
      gap = a.center - b.center
      if gap.x.abs() < widths / 2.0 and gap.y.abs() < (a.size + b.size) / 2.0 {
        found.push("{b.text} over {a.text}")
      }
    }
  }

  found
}
