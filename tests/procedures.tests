// One use pays for a whole procedure.

import wrist { Driver, Procedure }
import ../bench { Bench, Specimen }
import ../catalog { forceps }
import ../tool { Uses }
import ./helpers { ready }

fn new_bench(rated_uses: Uses = 10) -> Bench { Bench(Driver(1), Specimen(forceps(1, rated_uses))) }

test "a host that doesn't say gives no number" {
  expect ready().driver.report() is some(report) and report.procedure is none
}

test "the number that's given as a tool is attached holds until it's removed, even through a wait" {
  first: Procedure? = each(none, 7)
  var bench = new_bench()
  bench.procedure = first
  bench.attach()
  _ = bench.tick()
  bench.procedure = each(none, 8)
  while bench.driver.status() != :tensioning { _ = bench.tick() }
  bench.free_wrist()
  expect bench.start_up() == :waiting
  bench.hold_wrist()
  expect bench.start_up() == :ready
  expect bench.driver.report() is some(report) and report.procedure == first
}
