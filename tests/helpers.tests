import wrist { Driver }
import ../bench { Bench, Specimen }
import ../catalog { forceps }

pub fn attached(specimen: Specimen = Specimen(forceps())) -> Bench {
  var bench = Bench(Driver(1), specimen)
  bench.attach()
  bench
}

pub fn ready(specimen: Specimen = Specimen(forceps())) -> Bench {
  var bench = attached(specimen)
  expect bench.start_up() == :ready
  bench
}

pub fn charging_bench(specimen: Specimen = Specimen(forceps())) -> Bench {
  var bench = attached(specimen)
  while bench.driver.status() is not (:charging | :failed(_)) { _ = bench.tick() }
  expect bench.driver.status() == :charging
  bench
}
