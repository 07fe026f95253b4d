fn parse_rows(rows: Str) -> Deposit { parse("x,y,layer,tonnes,grade\n{rows}") }

test "rows come in any order, from any origin, and leave out the air on top" {
  deposit = parse_rows("6,-2,4,30,0\n5,-2,4,20.5,31.25\n5,-2,3,10,0\n")
  expect deposit.grid == Grid { width: 2, length: 1, layers: 2 }
  expect deposit.origin == Cell { x: 5, y: -2, layer: 3 }
  expect deposit.rocks.map(rock => rock.mass) == [10_000, 0, 20_500, 30_000]
  expect deposit.rocks[2].grade == 312_500
}

test "columns are found by name, and extra digits are rounded" {
  deposit = parse("grade, rock, tonnes, layer, y, x\r\n23.456789012, marl, 1.23456, 1, 1, 1\r\n")
  expect deposit.rocks == [Rock { mass: 1235, grade: 234_568 }]
}

test "a header has the columns however they're padded, and even if one is repeated" {
  expect has_columns(each("x,y,layer,tonnes,grade\n", "grade,\tx ,\" y\",layer,tonnes,x,,\r\n"))
  expect not has_columns(each("", "x,y,layers,tonnes,grade\n", "x y layer tonnes grade\n"))
}

test "a gap in the ground is refused" {
  expect parse_rows("1,1,1,5,0\n1,1,3,5,0") fails DepositError.missing(Cell {
    x: 1,
    y: 1,
    layer: 2,
  })

  expect parse_rows("1,1,1,5,0\n2,1,2,5,0") fails DepositError.missing(Cell {
    x: 1,
    y: 1,
    layer: 2,
  })

  expect parse_rows("1,1,1,5,0\n3,1,1,5,0") fails DepositError.missing(Cell {
    x: 2,
    y: 1,
    layer: 1,
  })
}

test "a mistyped coordinate is refused before its grid is allocated" {
  expect parse_rows("1,1,1,5,0\n1000000,1000000,1000000,5,0") fails DepositError.missing(_)
}

test "a block is listed once" {
  expect parse_rows("1,1,1,5,0\n1,1,1,6,0") fails DepositError.repeated(Cell {
    x: 1,
    y: 1,
    layer: 1,
  })
}

test "an empty or impossibly heavy deposit is refused" {
  expect parse_rows("") fails DepositError.no_blocks
  expect parse_rows("1,1,1,1e12,0\n1,1,2,1,0") fails DepositError.too_heavy
}

test "a number that's out of range is refused" {
  row = each(
    "1,1,1,-5,0",
    "1,1,1,NaN,0",
    "1,1,1,inf,0",
    "1,1,1,5,101",
    "1,1,1,5,-99",
    "1.5,1,1,5,0",
  )
  expect parse_rows(row) fails csv.RecordError { line: 2, .. }
}

test "damaged input is read or refused, without a panic" (position: u8, new_byte: Ascii?) {
  var rows = copy "1,1,1,10,0\n1,1,2,20.5,31\n2,1,2,30,0\n".bytes
  at = Int(position) % rows.size
  if new_byte is some(byte) { rows[at] = byte } else { rows.truncate(at) }
  _ = parse_rows(rows.utf8_lossy()) catch _ { return }
}
