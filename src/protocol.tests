expect parse("  WHO ") == :who
expect parse("call") == :order(:call)
expect parse("go mill 3") == :order(:go(:mill(3)))
expect parse("go ne 5") == :order(:go(:away(:ne, 5)))
expect parse("lay home") == :order(:lay(:home))
expect parse("drag mill") == :order(:drag(:mill(none)))
expect parse("go beetle") == :order(:go(:beetle(none)))
expect parse("lay beetle 2") == :order(:lay(:beetle(2)))
expect parse("go w") == :order(:go(:away(:w, 1)))

test "a cell can be typed as the server prints it, or with a space" (cell: Cell) {
  expect parse("go {cell.label()}") == :order(:go(:spot(cell)))
  expect parse("go {cell.x} {cell.y}") == :order(:go(:spot(cell)))
}

test "a place has to be on the map" {
  expect parse(each("go", "go 72 0", "go 0 28", "go -1 0", "go n 0", "go n 73", "go 5")) is none
  expect parse(each("go 1 99999999999999999999", "go mill x", "go 1 2 3", "who else")) is none
}

test "no line makes the parser panic" (line: List<u8>) { _ = parse(line) }
