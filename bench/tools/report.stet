// Prints a table, a line at a time.

const name_width = 18
const cell_width = 13

pub fn print_titles(titles: [Text]) { print_line("", titles) }

pub fn print_row(name: Str, numbers: [F64]) {
  print_line(name, numbers.map(number => number.to_fixed(2)))
}

fn print_line(name: Str, cells: [Text]) {
  Console.print(name.pad_end(name_width) + cells.map(cell => cell.pad_start(cell_width)).join(""))
}
