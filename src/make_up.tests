import ./fleet_reader
import ./fleet_writer

test "a made-up fleet is a valid file, and its seed repeats it" (
  seed: Int,
  years: Years,
  shocks: u8,
) {
  made = make_up(seed, 2, years, shocks)
  expect fleet_reader.parse(fleet_writer.file_text(made)) == made
  expect make_up(seed, 2, years, shocks) == made
}

test "names stay different when the list runs out" {
  expect make_up(1, 12, 4, 0).batches[9..].map(batch => batch.name) == ["pine", "ash2", "birch2"]
}

test "failures are drawn at the curve's rate" {
  var rng = random.new(1)
  rates = Curve.of_points([point(0, 500)]) else panic("it's valid")

  // 200,000 · (1 − e^−0.05) is 9,754, with a standard deviation of 96.
  expect 9450 < draw_failures(edit rng, 200_000, 365, rates).sum(count => Int(count)) < 10_050
}
