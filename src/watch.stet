// What a watch asks of a value, and whether a value is worth reporting.
import ./calibration { Unit }
import ./dictionary { Field }
import ./plan { Form }
import ./raw { Raw }

// A connection has at most one watch for each name and form.
pub data Target { name: Frozen<Text>, form: Form }
pub type Watches = Map<Target, Rule>

// A value as it's shown. A raw one has no unit, and an amount is a number of millionths.
pub type Sample = number(Raw, unit: Unit?) | below_table | above_table | no_table

pub fn sample_of(field: Field, form: Form, value: Raw) -> Sample {
  if form is :raw { return :number(value, none) }
  table = field.calibration else return :no_table
  match table.convert(value) {
    :amount(amount) => :number(amount.units, table.unit)
    :below_table => :below_table
    :above_table => :above_table
  }
}

// Returns none if the sample can't be measured against a step or a limit in this unit.
fn Sample.number_in(self, unit: Unit?) -> Raw? {
  if self is :number(number, own_unit) and own_unit == unit { number } else { none }
}

// A step or a limit is in the same terms as a sample's number.
pub type Rule =
  | any_change
  | by_step(step: Raw, unit: Unit?)
  | within_limits(low: Raw, high: Raw, unit: Unit?)

pub fn Rule.unit(self) -> Unit? {
  match self {
    :any_change => none
    :by_step(_, unit) | :within_limits(_, _, unit) => unit
  }
}

pub type State = low | ok | high | unknown

// Only a rule with limits gives a sample a state.
pub fn Rule.state_of(self, sample: Sample) -> State? {
  :within_limits(low, high, unit) = self else return none
  number = sample.number_in(unit) else return :unknown
  if number < low { :low } else if number > high { :high } else { :ok }
}

// Whether to report a sample, given the last one that was reported for the same repeat.
pub fn Rule.reports(self, sample: Sample, last_reported: Sample?) -> Bool {
  last = last_reported else return true
  match self {
    :any_change => sample != last
    :by_step(step, unit) => {
      if sample.number_in(unit) is some(now) and last.number_in(unit) is some(before) {
        now - before >= step or before - now >= step
      } else {
        sample != last
      }
    }
    :within_limits(_, _, _) => @state_of(sample) != @state_of(last)
  }
}
