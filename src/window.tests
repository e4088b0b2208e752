test "a window has its latest rows, however it slides" (steps: List<u8>, capacity: u8, first: u8) {
  frame = Frame { width: 3, height: 300, white: 65535 }
  var window = Window.new(frame, first, Int(capacity) % 20 + 1), end = Int(first)
  for step in steps {
    end = min(end + step % 30, 300)
    window.slide_to(end, (rows, edit bytes) => {
      for at in 0..3 * rows.size() { bytes.store_be16(2 * at, u16(3 * rows.start + at)) }
    })

    expect window.rows == Span { start: max(first, end - Int(capacity) % 20 - 1), end }
    for y in window.rows.start..window.rows.end { expect window.pixel(2, y) == 3 * y + 2 }
  }
}
