// Reads parts of a screen's text. An area that only one file reads is named there.

// The same text, with each run of spaces as one.
pub fn squeezed(text: Str) -> Text {
  text.lines().map(row => row.words().list().join(" ")).join("\n")
}

// A rectangle on an 80 by 24 screen. One that's narrower than that can't be read once it's
// squeezed.
pub data Area { top: Size, height: Size = 1, left: Size = 0, width: Size = 80 }

// The area's lines that aren't blank, squeezed.
pub fn Area.read(self, screen: Str) -> List<Text> {
  var found = List<Text>()
  for row in screen.lines()[@top..@top + @height] {
    var text = ""
    for column, char in row.char_list() {
      if @left <= column < @left + @width { text.push_char(char) }
    }

    if not text.is_blank() { found.push(squeezed(text)) }
  }

  found
}

pub const title_row = Area { top: 0 }
pub const key_row = Area { top: 23 }

// The rows of the board, or else of the rivals' orders, squeezed.
pub fn middle_rows(screen: Str) -> List<Text> {
  screen.lines()[11..14].map(row => squeezed(row.replace("│", "")))
}

pub const first_basket_row = 16

// The rows that are in view in the panel of the player's baskets, squeezed. That panel begins where
// its border meets that of their orders.
pub fn basket_rows(screen: Str) -> List<Text> {
  rows = screen.lines()[first_basket_row..].filter_map(row => row.cut_text("││").1)
  rows.map(row => squeezed(row.replace("│", ""))).filter(row => not row.is_empty())
}

// The title of the player's baskets ends with this while u would work.
pub const offer = "· u take back"

const results_text = Area { top: 6, height: 11 }

// The lines of the results between the picture and the deal number, without their bars.
pub fn standings(screen: Str) -> List<Text> { results_text.read(screen.replace("█", "")) }
