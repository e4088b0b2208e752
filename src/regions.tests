import random
import server/scenarios { CommandResult, read_file_bytes, run_command }
import ./machines { refusal, with_lettered_plate, with_random_plate }
import ./rectangles { Rectangle }

test "a region is four whole numbers of at most 12 digits" {
  expect Region.read("-2,65,14,2")
    == Region { columns: Span { start: -2, end: 12 }, rows: Span { start: 65, end: 67 } }
  expect Region.read("-0,007,01,1") == Region.read("0,7,1,1")

  nines = "9".repeat(12)
  for text in ["0,0,1,1", "-{nines},-{nines},{nines},{nines}", "{nines},{nines},{nines},{nines}"] {
    expect Region.read(text)?.text() == text
  }
}

test "anything else isn't a region" {
  for text in ["", "1,1,1", "1,1,1,1,1", "1,1,1,1,", "1,1,0,1", "1,1,1,0", "1,1,-1,1", "1,1,1,-1"] {
    expect Region.read(text) is none
  }

  var numbers: List<Text> = ["1", "1", "1", "1"]
  numbers[each(0..4)] =
    each("", "-", "--1", "+1", " 1", "1 ", "1.0", "1e1", "0x1", "1_0", "١", "0000000000001")
  expect Region.read(numbers.join(",")) is none
}

test "a star that's halfway between two pixels belongs to the right or lower one" {
  pixel = Region { columns: Span { start: 2, end: 3 }, rows: Span { start: 5, end: 6 } }
  (right, down) = (each(-9, -8, 7, 8), each(-9, -8, 7, 8))
  expect pixel.has_star(Star { x: 32 + right, y: 80 + down, brightness: 1 })
    == (right is -8 | 7 and down is -8 | 7)
}

test "a region's picture says where it starts, and drops what hangs over the edge" with scenarios {
  with_lettered_plate(() => {
    expect run_command("restore plate - --region 90,62,10,4")
      == CommandResult { stdout: "P5\n# origin 90 62\n6 4\n255\njklmnomnopqrpqrstustuvwx" }
    expect run_command("restore plate - --region -2,65,14,2")
      == CommandResult { stdout: "P5\n# origin 0 65\n12 2\n255\nAAAAAAAAACL]AAAAAAAAADPg" }
  })
}

test "a region that's malformed or outside the plate is refused, and nothing is written"
    with scenarios {
  command =
    each("stars plate", "restore plate out", "restore plate -", "map plate out", "map plate -")
  with_lettered_plate(() => {
    for region in ["96,0,4,4", "0,80,4,4", "-4,0,4,4", "0,-4,4,4"] {
      expect run_command("{command} --region {region}")
        == refusal(2, "the region is outside the plate")
    }

    malformed = run_command("{command} --region 0,0,0,4")
    expect malformed.exit_code == 2 and malformed.stdout == ""
    expect malformed.stderr.contains("LEFT,TOP,WIDTH,HEIGHT")
    expect read_file_bytes("out") is none
  })
}

test "a region's stars are listed in the plate's coordinates" with scenarios {
  with_lettered_plate(() => {
    expect run_command("stars plate --region 24,12,27,29")
      == CommandResult { stdout: "x,y,brightness\n50.0000,12.0000,46\n23.5000,39.5000,54\n" }
    expect run_command("stars plate --region -5,-5,29,45")
      == CommandResult { stdout: "x,y,brightness\n" }
  })
}

test "regions that tile a plate list each star once" with scenarios {
  (width, height) = each((24, 40), (25, 13), (12, 22))
  with_lettered_plate(() => {
    var listed = List<Text>()
    for top in 0..80 by height {
      for left in 0..96 by width {
        printed = run_command("stars plate --region {left},{top},{width},{height}").stdout
        for line in printed.lines()[1..] { listed.push(line) }
      }
    }

    expect listed.size == 3
      and listed.sorted().join(" ")
        == run_command("stars plate").stdout.lines()[1..].sorted().join(" ")
  })
}

test "a region has just the pixels, the map and the stars that the whole plate has there" (
  seed: Int,
) with scenarios {
  set_time_limit(120s)
  var rng = random.new(seed ^ 1)
  rectangles = List.filled_by(4, _ => Rectangle.random(edit rng))
  with_random_plate(seed, () => {
    all_stars = run_command("stars plate").stdout
    for rectangle in rectangles {
      for (command, whole) in [("restore", "whole"), ("map", "map")] {
        outcome = run_command("{command} plate out --region {rectangle.numbers()}")
        if rectangle.crop(whole) is some(expected) {
          expect outcome == CommandResult {} and read_file_bytes("out") == expected.file
        } else {
          expect outcome == refusal(2, "the region is outside the plate")
        }
      }

      if rectangle.crop("whole") is none { continue }
      expect run_command("stars plate --region {rectangle.numbers()}")
        == CommandResult { stdout: "x,y,brightness\n" + rectangle.star_lines(all_stars).join("") }
    }
  })
}
