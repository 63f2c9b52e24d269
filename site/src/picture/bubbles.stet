// The speech bubble over each table.
import browser
import ../rules/scene { Party }
import ../rules/spill { Serving }
import ./brush { Brush }
import ./cube { color_of, ink_of }
import ./seating { table_of }
import ./space { Point }

// A bubble takes its table's color while the dice show what it asks for. It has the order in it
// until the guests react, and then their verdict pops up.
pub fn draw_bubble(brush: Brush, serving: Serving, reaction: F64) {
  text = words_for(serving, reaction > 0.0)
  size = if reaction > 0.0 { min(0.5 + 3.0 * reaction, 1.0) } else { 1.0 }
  brush.at(table_of(serving.party).seen() + Point { y: -150.0 }, () => {
    brush.pen.scale(size, size)
    if serving.is_wanted() {
      draw_speech(brush, text, color_of(serving.party, 0.8), ink_of(serving.party))
    } else {
      draw_speech(brush, text, "#fffaf0", "#1b1a26")
    }
  })
}

fn words_for(serving: Serving, has_landed: Bool) -> Text {
  title = serving.order.title(serving.faces.size)
  match (has_landed, serving.is_wanted()) {
    (false, false) => title
    (false, true) => "✓ {title}"
    (true, false) => "Not our order."
    (true, true) => praise_from(serving.party)
  }
}

table praise_from(party: Party) -> Str {
  :ruby => "Magnifique!"
  :gold => "Splendid!"
  :jade => "Bravissimo!"
}

fn draw_speech(brush: Brush, text: Str, paper: Str, ink: Str) {
  width = 36.0 + 12.0 * F64(text.char_count())
  brush.box("rgb(8 8 24 / 0.3)", -width / 2.0, -18, width, 44, corner: 22)
  brush.box(paper, -width / 2.0, -22, width, 44, corner: 22)
  brush.shape(paper, [(-30, 20), (-44, 42), (-10, 20)])
  brush.write(ink, 23, text, 0, 0)
}
