import wrist { Driver, Procedure, Report, degree }
import ../bench { Bench, Build, Specimen }
import ../catalog { forceps }
import ../tool { Tool, Torques }

// Its cables stretch one degree, where the forceps' stretch six.
pub fn stiff_tool() -> Specimen {
  tool = Tool {
    ..forceps(),
    torques: Torques { pretension: 100, proof: 400, overload: 800 },
    min_stretch: 750,
    max_stretch: 2 * degree,
  }

  Specimen(tool, [Build { cable_stiffness: 300 }; 4])
}

// A bench gives each of its four disks the next seed, so these are spaced to share none.
pub fn attached(specimen: Specimen = Specimen(forceps()), seed: Int = 0) -> Bench {
  var bench = Bench(Driver(1), specimen, 4 * seed)
  bench.attach()
  bench
}

pub fn ready(specimen: Specimen = Specimen(forceps())) -> Bench {
  var bench = attached(specimen)
  expect bench.start_up() == :ready
  bench
}

pub fn charging_bench(specimen: Specimen = Specimen(forceps())) -> Bench {
  var bench = attached(specimen)
  while bench.driver.status() is not (:charging | :failed(_)) { _ = bench.tick() }
  expect bench.driver.status() == :charging
  bench
}

pub fn attach_under(edit bench: Bench, procedure: Procedure?) {
  bench.procedure = procedure
  bench.attach()
}

// Attaches the bench's tool, and removes it once it's ready. The report has to be true.
pub fn session(edit bench: Bench, procedure: Procedure?) -> Report {
  attach_under(edit bench, procedure)
  expect bench.start_up() == :ready
  report = bench.driver.report() else panic("the driver is ready")
  bench.remove()
  expect report.procedure == procedure and report.uses_left == bench.specimen.uses_left()
  report
}
