fn lines_of(entries: [Entry]) -> List<Text> { entries.map(entry => "{entry.name},{entry.region}") }

test "lines end in LF or CRLF, which the last may lack" {
  (end, last_end) = (each("\n", "\r\n"), each("\n", "\r\n", ""))
  expect parse("{heading}{last_end}") == []

  lines: List<Text> = [
    "J0712+45.3,86,58,20,12",
    "-a_.,-10,0,10,80",
    "-A_.,-10,0,10,80",
    "{"n".repeat(64)},0,0,1,1",
  ]
  expect lines_of(parse("{heading}{end}{lines.join(end)}{last_end}")) == lines
}

test "the first line has to be the heading" {
  list = each(
    "",
    "\n",
    "a,0,0,1,1\n",
    "{heading},\n",
    "{heading}\r",
    "\u{feff}{heading}\n",
    "\n{heading}",
  )
  expect parse(list) fails BadLine { number: 1, problem: :bad_heading }
}

test "the first bad line is refused by its number" {
  (line, problem): (Text, Problem) = each(
    ("", :bad_name),
    (",0,0,1,1", :bad_name),
    (".a,0,0,1,1", :bad_name),
    ("../up,0,0,4,4", :bad_name),
    ("\"a\",0,0,1,1", :bad_name),
    ("{"n".repeat(65)},0,0,1,1", :bad_name),
    ("good,5,5,1,1", :repeated_name),
    ("a", :bad_region),
    ("a,0,0,1", :bad_region),
    ("a,0,0,1,0", :bad_region),
    ("a,0,0,1,1,", :bad_region),
    ("a, 0,0,1,1", :bad_region),
    ("a,0,0,1,1\r", :bad_region),
  )

  expect parse("{heading}\ngood,0,0,4,4\n{line}\r\nworse\n") fails BadLine {
    number: 3,
    problem: found,
  } and found == problem
}

test "a list can't end in a blank line or half a line's end" {
  expect parse("{heading}\na,0,0,1,1\n\n") fails BadLine { number: 3, .. }
  expect parse("{heading}\na,0,0,1,1\r") fails BadLine { number: 2, .. }
}

test "a name has only ASCII letters, digits and four marks" {
  allowed = "ABCDEFGHIJKLMNOPQRSTUVWXYZabcdefghijklmnopqrstuvwxyz0123456789_+-."
  for byte in 0..256 {
    list = concat(["{heading}\na", [u8(byte)], "b,0,0,1,1\n"])
    if allowed.bytes.has(u8(byte)) {
      expect parse(list).size == 1
    } else {
      expect parse(list) fails BadLine { number: 2, .. }
    }
  }
}
