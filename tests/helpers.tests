import wrist { Driver, Procedure, Report }
import ../bench { Bench, Specimen }
import ../catalog { forceps }

pub fn attached(specimen: Specimen = Specimen(forceps())) -> Bench {
  var bench = Bench(Driver(1), specimen)
  bench.attach()
  bench
}

pub fn ready(specimen: Specimen = Specimen(forceps())) -> Bench {
  var bench = attached(specimen)
  expect bench.start_up() == :ready
  bench
}

pub fn charging_bench(specimen: Specimen = Specimen(forceps())) -> Bench {
  var bench = attached(specimen)
  while bench.driver.status() is not (:charging | :failed(_)) { _ = bench.tick() }
  expect bench.driver.status() == :charging
  bench
}

pub fn attach_under(edit bench: Bench, procedure: Procedure?) {
  bench.procedure = procedure
  bench.attach()
}

// Attaches the bench's tool, and removes it once it's ready. The report has to be true.
pub fn session(edit bench: Bench, procedure: Procedure?) -> Report {
  attach_under(edit bench, procedure)
  expect bench.start_up() == :ready
  report = bench.driver.report() else panic("the driver is ready")
  bench.remove()
  expect report.procedure == procedure and report.uses_left == bench.specimen.uses_left()
  report
}
