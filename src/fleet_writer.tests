import ./fleet_reader { parse_allowance }
import ./pace { Allowance }

test "every size is written exactly" (bytes: Allowance) {
  expect parse_allowance(exact_size(bytes)) == bytes
}
