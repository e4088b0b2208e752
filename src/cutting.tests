import random
import server/scenarios { CommandResult, read_file_bytes, run_command, write_file }
import ./machines {
  list_heading, names_left, refusal, table_heading, with_lettered_plate, with_random_plate,
  with_tool,
}
import ./rectangles { Rectangle }

test "each region on the plate gets a file, and each in the list gets a line" with scenarios {
  with_lettered_plate(() => {
    regions = "J0712+45.3,86,58,20,12 away,-10,0,10,80 upper-left,-5,-5,29,45 M_31,24,40,8,8 spill,24,40,17,8 all,0,0,96,80 "
    write_file("list", list_heading + regions.replace(" ", "\n"))
    expect run_command("cut plate list cuts").stdout.lines() == [
      "name,left,top,width,height,stars,limit",
      "J0712+45.3,86,58,10,12,0,0",
      "away,,,,,,",
      "upper-left,0,0,24,40,0,20",
      "M_31,24,40,8,8,1,0",
      "spill,24,40,17,8,1,20",
      "all,0,0,96,80,3,20",
    ]

    names = names_left()
    expect names == [
      "cuts/J0712+45.3.pgm", "cuts/M_31.pgm", "cuts/all.pgm", "cuts/spill.pgm",
      "cuts/upper-left.pgm", "list", "plate", "scan",
    ]

    expect run_command("cut plate list cuts") == refusal(2, "\"cuts\": it already exists")
    bad_list = "name,left,top,width,height\r\ngood,0,0,4,4\r\n../up,0,0,4,4\r\n"
    expect run_command("cut plate - refused", input: bad_list)
      == refusal(2, "line 3 of the list: {catalog.Problem.bad_name.message}")
    expect run_command("cut - - refused") == refusal(2, "the plate and the list can't both be -")
    expect names_left() == names
  })
}

test "a list with no regions makes an empty folder" with scenarios {
  with_tool(() => {
    write_file("list", list_heading)
    expect run_command("cut - list cuts", input: read_file_bytes("plate") else [])
      == CommandResult { stdout: table_heading }
    expect run_command("cut plate list cuts") == refusal(2, "\"cuts\": it already exists")
  })
}

test "cut gives what looking through the whole plate does" (seed: Int) with scenarios {
  set_time_limit(120s)
  var rng = random.new(seed ^ 1)
  rectangles = List.filled_by(rng.below(12), _ => Rectangle.random(edit rng))
  with_random_plate(seed, () => {
    var list = copy list_heading, expected = copy table_heading
    for name, rectangle in rectangles { list.add("{name},{rectangle.numbers()}\n") }
    outcome = run_command("cut plate - cuts", input: list)

    all_stars = run_command("stars plate").stdout
    for name, rectangle in rectangles {
      expect read_file_bytes("cuts/{name}.pgm") == rectangle.crop("whole")?.file
      if rectangle.crop("map") is some(map) {
        (count, limit) =
          (rectangle.star_lines(all_stars).size, if map.pixels.has(0) { 9 } else { 2 })
        expected.add("{name},{map.rectangle.numbers()},{count},{limit}\n")
      } else {
        expected.add("{name},,,,,,\n")
      }
    }

    expect outcome == CommandResult { stdout: expected }
  })
}
