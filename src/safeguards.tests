// A run harms neither its input nor a scan, and leaves no half-written file.
import file_details
import system { FakeDisk }
import server/scenarios {
  CommandResult, check_all_or_nothing, check_concurrent, read_file_bytes, run_command, write_file,
}
import ./machines { refusal, small_scan, with_tool }
import ./main { pack_directly }

table Writer | arguments: Str {
  pack       | "pack scan plate --coarse 0"
  restore    | "restore plate back"
  map        | "map plate back"
  region     | "restore plate back --region 5,9,20,20"
}

test "an input is never overwritten" with scenarios {
  with_tool(() => {
    expect run_command("pack scan ./scan") == refusal(2, "the output would overwrite the input")
    expect run_command("restore plate plate") == refusal(2, "the output would overwrite the input")
    expect run_command("map plate ./plate") == refusal(2, "the output would overwrite the input")
    expect read_file_bytes("scan") == small_scan()
  })
}

test "packing one scan over another is refused" with scenarios {
  with_tool(() => {
    write_file("a.pgm", "P5\n4 2\n255\nAAAAAAAA")
    write_file("b.pgm", "P5\n4 2\n255\nabcdefgh")
    write_file("old.plate", "P5x is no scan\n")
    expect run_command("pack a.pgm b.pgm") == refusal(2, "the output would overwrite a scan")
    expect run_command("pack b.pgm old.plate --coarse 0") == CommandResult {}
    expect run_command("restore old.plate -") == CommandResult { stdout: "P5\n4 2\n255\nabcdefgh" }
  })
}

test "packing leaves a file that it can't read, which may be a scan"
    with Fs, Disk, FileInfo, FileControl = FakeDisk.new() {
  io.save("scan", small_scan())
  io.save("other", small_scan())
  file_details.chmod("other", 0o200)
  expect pack_directly("scan", "other") fails io.Error { reason: :denied, .. }
  expect Fs.files.get("other") == small_scan()
}

test "whatever fails, a file is the old one or the new one" with scenarios {
  command = each(Writer.all)
  with_tool(() => check_all_or_nothing(command.arguments))
}

test "two commands at once act as if one ran after the other" (first: Writer, second: Writer)
    with scenarios {
  with_tool(() => check_concurrent(first.arguments, second.arguments))
}
