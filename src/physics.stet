// What the input says about the bench and the lenses, in the terms that the claims use. None of
// this runs. It calls none of the library's functions, so that it shares no mistake with them.
// Every value is a whole number of ten-thousandths, like an Amount's units.
import ./measures { Measure, Number }
import ./plans { Plan }
import ./readings { ReferenceReading }

spec fn fine(number: Number) -> Int { number.units * 10 }

// How much too high the bench read on a reference lens, which is spherical.
pub spec fn bench_error(plan: Plan, check: ReferenceReading, measure: Measure) -> Int {
  certified = plan.references.first_where(lens => lens.name == check.reference) else return 0
  first = fine(check.power_1) - fine(certified.power)
  second = fine(check.power_2) - fine(certified.power)
  match measure {
    :power => (first + second) / 2
    :cylinder => second - first
    :sharpness => fine(check.sharpness) - fine(certified.sharpness)
    :marker | :flaws => 0
  }
}
