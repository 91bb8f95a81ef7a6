// Prints prose as whole lines that fit an ordinary terminal.
import unicode/wrapping

const width = 78

pub fn heading(title: Str) {
  Console.print("")
  Console.print("== {title} ".pad_end(width, '='))
}

pub fn paragraph(text: Str) {
  Console.print("")
  item("", text)
}

// Prints the text after the label, and lines up any further rows below its start.
pub fn item(label: Str, text: Str) {
  for row in hanging_rows(label, text) { Console.print(row) }
}

fn hanging_rows(label: Str, text: Str) -> List<Text> {
  var rows = wrapping.at_spaces(text, F64(width - label.size), word => F64(word.char_count()))
  for at, edit row in rows {
    row.insert(0, if at == 0 { label } else { " ".repeat(label.size) })
  }

  rows
}
