// Returns the good rows of a file with two columns, and the numbers of its bad lines.
fn rows_of(file: [u8]) -> (List<Text>, List<Int>) {
  var rows = List<Text>()
  bad_lines = read(file, "a,b", cells => {
    if cells[0] == "bad" { fail BadRow { reason: "it says so" } }
    rows.push(cells.join("|"))
  })

  (rows, bad_lines.map(bad => bad.line))
}

test "quoted cells, CRLF, a byte order mark and a missing last line break are all read" {
  (mark, end) = (each("", "\u{feff}"), each("\n", "\r\n"))
  file = "{mark}\"a\",b{end}\"x, \"\"y\"\"\", z{end}{end}\"1{end}2\",{each("", end)}"
  expect rows_of(file) == (["x, \"y\"| z", "1{end}2|"], [])
}

test "a wrong header is the only line that's reported" {
  file = each("", "\n", "a\nbad,1\n", "b,a\n", "a,b,\n", "A,b\n", "a;b\n", "\"a,b\"\n", "\"a,b\n")
  expect read(file, "a,b", _ => {}) == [BadLine { line: 1, reason: "the header has to be a,b" }]
}

test "a bad row doesn't hide those after it" {
  row = each("bad,1", "1", "1,2,3", "x\"y,1", "\"x\"y,1", "\"x,1", "x\ry,1")
  expect rows_of("a,b\n{row}\n1,2\nbad,2\n\"3\",4\n") == (["1|2", "3|4"], [2, 4])
  expect rows_of("a,b\n1,2\n{row}") == (["1|2"], [3])
}

test "a row that isn't UTF-8 doesn't hide those after it" {
  expect rows_of(concat(["a,b\nJos", [0xe9], ",1\n1,2\nbad,2\n"])) == (["1|2"], [2, 4])
}

test "blank lines and the line breaks in a cell count toward a line's number" {
  expect rows_of("a,b\n\n\"1\n2\",3\nbad,\"4\n5\"\nbad,6\n").1 == [5, 7]
}

test "a row may be of any length" {
  cell = "x".repeat(2_000_000)
  expect rows_of("a,b\n{cell},1") == (["{cell}|1"], [])
}
