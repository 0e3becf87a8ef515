// Reads the picture back from where its pieces are on the screen.
import test_tabs { BrowserTab, css, open_tab }
import ./playing { cell, cell_size, follow_hints, middle, open_at_the_answer, press_all }

with test_tabs

// The letters that are drawn down the line at x. A space stands for any break between two of them.
fn read_down(tab: BrowserTab, x: F64, size: F64) -> Text {
  letters = tab.texts(css(".block"))
  var blocks = List<(Int, Text)>()
  for index, box in tab.bounding_boxes(css(".block")) {
    if box.x < x < box.x + box.width {
      blocks.push((box.y.to_int_clamped(0, 9999), letters[index]))
    }
  }

  blocks.sort_by(block => block.0)
  var text = ""
  for index, (y, letter) in blocks {
    if index > 0 and (F64(y - blocks[index - 1].0) - size).abs() > 2.0 { text.add(" ") }
    text.add(letter)
  }

  text
}

// Reads the columns that are this many cells to the right of the crown.
fn columns(tab: BrowserTab, from_crown: [Int]) -> List<Text> {
  size = cell_size(tab)
  (crown, _) = middle(tab, css(".crest"))
  from_crown.map(cells => read_down(tab, crown + F64(cells) * size, size))
}

test "each leg is drawn as one unbroken column, on the right side of the crown" {
  tab = open_at_the_answer()
  press_all(tab, "l i a i")
  expect columns(tab, [-2, -1, 0, 1, 2]) == ["OLIVE", "", "GRAPE", "R", "KI I"]
  press_all(tab, "w enter")
  expect columns(tab, [-2, 0, 2]) == ["OLIVE", "GRAPE", "KIWI"]
}

test "a kingdom whose crown is off the middle is drawn that way" {
  tab = open_tab("/?land=voyage-12")
  follow_hints(tab)
  expect columns(tab, [-4, -3, -2, -1, 1, 2])
    == ["QUEEN", "BANNER", "TOWER", "PALACE", "SWORD", "KNIGHT"]
}

test "the cursor is drawn on the one cell that the next letter goes in" {
  tab = open_at_the_answer()
  press_all(tab, "space space i")
  expect tab.count(css(".ring")) == 1 and tab.attribute(cell(4, 1), "class") == "slot cursor"
}
