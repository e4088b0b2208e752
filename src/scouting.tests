import server/scenarios { CommandResult, run_command }
import ./machines { with_tool }
import ./packing { Options }
import ./round_trips { round_trip }
import ./skies { Sky, Spot, grid_of }

test "a negative whose stars are all faint has them listed" {
  spots = grid_of(Spot { x: 20.0, y: 20.0, height: 400.0 }, 3, 40.0)
    .map(spot => Spot { ..spot, height: 420.0 })
  expect round_trip(Sky { spots, is_negative: true }.scan()).listed.size == 9
}

test "the polarity that's found lists as many stars as either that's given" {
  set_time_limit(120s)
  (height, pinholes) = (each(250.0, 4000.0, 200_000.0), each(0, 2))
  spots = grid_of(Spot { x: 20.0, y: 20.0, height }, 3, 40.0)
    + grid_of(Spot { x: 40.0, y: 40.0, height: -3000.0 }, pinholes, 40.0)
  scan = Sky { spots, is_negative: each(false, true) }.scan()
  counts = Polarity.all.map(polarity => round_trip(scan, Options { polarity }).listed.size)
  expect round_trip(scan).listed.size == counts.max()
}

test "a polarity that's given is kept, even against the stars" with scenarios {
  with_tool(() => {
    expect run_command("pack scan plate --polarity negative") == CommandResult {}
    expect run_command("info plate").stdout
      .starts_with("scan: 40 by 32, negative, white at 255\nstars: 0\n")
    expect run_command("verify scan plate").exit_code == 0
  })
}
