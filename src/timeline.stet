// Draws what two transactions did as two columns, with time running down the page.
import time
import unicode

pub type Side = left | right

// `remark` goes on a line of its own, below `text`. All of the text must be safe to print.
pub data Event { place: Text, time: time.Timestamp, side: Side, text: Text, remark: Text = "" }

// Longer cells are wrapped and not cut, since they may hold the edit that was lost.
const max_column_width = 40

data Row { place: Text = "", time: Text = "", left: Text = "", right: Text = "" }

// Breaks text at its spaces. A word that's too wide for any line fills the lines that it needs.
fn wrap(text: Str, indent: Str) -> List<Text> {
  room = max_column_width - indent.size
  var lines = List<Text>()

  // The last line's width is kept, since characters of no width can make it slow to measure.
  var width = 0
  for word in text.words() {
    pieces = if unicode.display_width(word) <= room {
      [word]
    } else {
      unicode.graphemes(word).list()
    }

    for index, piece in pieces {
      spaced = if index == 0 { " {piece}" } else { "{piece}" }
      width += unicode.display_width(spaced)
      if width <= max_column_width and edit lines.last() is some(line) {
        line += spaced
      } else {
        lines.push("{indent}{piece}")
        width = indent.size + unicode.display_width(piece)
      }
    }
  }

  lines
}

fn Event.rows(self, decimals: Int) -> List<Row> {
  var cells = wrap(@text, "")
  if not @remark.is_empty() { cells += wrap("({@remark})", "  ") }
  var rows = cells.map(cell => match @side {
    :left => Row { left: cell }
    :right => Row { right: cell }
  })

  stamp = @time.format_fixed(decimals)
  rows[0].place = @place
  rows[0].time = stamp["YYYY-MM-DDT".size..].trim_suffix("Z")
  rows
}

fn column_width(rows: [Row], cell: fn(Row) -> Text) -> Int {
  rows.map(row => unicode.display_width(cell(row))).max() else 0
}

// The events must be in order. The time column is headed by the date, which is given again
// whenever it changes. Each time has `decimals` decimal places.
pub fn draw(left_title: Str, right_title: Str, events: [Event], decimals: Int) -> Text {
  require not events.is_empty()

  var date = time.date(events[0].time.moment())
  var rows: List<Row> = [Row { time: "{date}", left: left_title, right: right_title }]
  for event in events {
    if time.date(event.time.moment()) != date {
      date = time.date(event.time.moment())
      rows.push(Row { time: "{date}" })
    }

    rows += event.rows(decimals)
  }

  place_width = column_width(rows, row => row.place)
  time_width = column_width(rows, row => row.time)
  left_width = column_width(rows, row => row.left)
  var lines = rows.map(row => {
    margin = "{unicode.pad_end(row.place, place_width)}  {row.time.pad_end(time_width)}"
    "{margin}  {unicode.pad_end(row.left, left_width)} | {row.right}"
  })

  left_rule = "-".repeat(place_width + 2 + time_width + 2 + left_width)
  lines.insert(1, "{left_rule}-+-{"-".repeat(column_width(rows, row => row.right))}")
  lines.map(line => "  {line.trim_end()}\n").join("")
}
