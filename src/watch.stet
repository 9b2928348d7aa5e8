// What a watch asks of a value, and whether a value is worth reporting.
import ./calibration { Unit }
import ./dictionary { Field }
import ./item { Form }
import ./raw { Raw }

// A value as it's shown. A raw one has no unit, and an amount is a number of millionths.
pub type Sample = number(Raw, unit: Unit?) | below_table | above_table | no_table

pub fn sample_of(field: Field, form: Form, value: Raw) -> Sample {
  // A sample is just what the value's item shows.
  claim match result {
    :number(number, none) => form is :raw and number == value
    :number(number, some(unit)) => form is :calibrated
      and field.calibration is some(own)
      and own.unit == unit
      and own.convert(value) is :amount(amount)
      and amount.units == number
    :below_table =>
      form is :calibrated and field.calibration is some(own) and own.convert(value) is :below_table
    :above_table =>
      form is :calibrated and field.calibration is some(own) and own.convert(value) is :above_table
    :no_table => form is :calibrated and field.calibration is none
  }

  if form is :raw { return :number(value, none) }
  table = field.calibration else return :no_table
  match table.convert(value) {
    :amount(amount) => :number(amount.units, table.unit)
    :below_table => :below_table
    :above_table => :above_table
  }
}

// Returns none if the sample can't be measured against a step or a limit in this unit.
fn Sample.number_in(self, unit: Unit?) -> Raw? {
  if self is :number(number, own_unit) and own_unit == unit { number } else { none }
}

// A step or a limit is in the same terms as a sample's number.
pub type Rule =
  | any_change
  | by_step(step: Step, unit: Unit?)
  | within_limits(low: Raw, high: Raw, unit: Unit?)

pub type Step = Raw where it > 0

pub fn Rule.unit(self) -> Unit? {
  match self {
    :any_change => none
    :by_step(_, unit) | :within_limits(_, _, unit) => unit
  }
}

pub fn Rule.with_unit(self, unit: Unit?) -> Rule {
  match self {
    :any_change => :any_change
    :by_step(step, _) => :by_step(step, unit)
    :within_limits(low, high, _) => :within_limits(low, high, unit)
  }
}

pub type State = low | ok | high | unknown

// Only a rule with limits gives a sample a state.
pub fn Rule.state_of(self, sample: Sample) -> State? {
  claim if self is :within_limits(lowest, highest, my_unit) {
    if sample is :number(shown, its_unit) and its_unit == my_unit {
      (result == :ok) == (lowest <= shown <= highest)
        and (result == :low) == (shown < lowest)
        and (result == :high) == (shown >= lowest and shown > highest)
    } else {
      result == :unknown
    }
  } else {
    result is none
  }

  :within_limits(low, high, unit) = self else return none
  number = sample.number_in(unit) else return :unknown
  if number < low { :low } else if number > high { :high } else { :ok }
}

// Whether to report a sample, given the last one that was reported for the same repeat.
pub fn Rule.reports(self, sample: Sample, last_reported: Sample?) -> Bool {
  claim result == match (self, last_reported, sample) {
    (_, none, _) => true
    (:within_limits(_, _, _), some(earlier), _) => @state_of(earlier) != @state_of(sample)
    (:by_step(least, my_unit), some(:number(a, a_unit)), :number(b, b_unit))
      if a_unit == my_unit and b_unit == my_unit => not (-least < a - b < least)
    (_, some(earlier), _) => earlier != sample
  }

  last = last_reported else return true
  match self {
    :any_change => sample != last
    :by_step(step, unit) => {
      if sample.number_in(unit) is some(now) and last.number_in(unit) is some(before) {
        now - before >= step or before - now >= step
      } else {
        sample != last
      }
    }
    :within_limits(_, _, _) => @state_of(sample) != @state_of(last)
  }
}

// ## What must never happen

// I'm never told `ok` unless the value is within my limits, in my unit.
pub proof fn ok_is_within_limits(rule: Rule, field: Field, form: Form, value: Raw) {
  require rule.state_of(sample_of(field, form, value)) == :ok
  claim rule is :within_limits(low, high, unit) and match form {
    :raw => low <= value <= high
    :calibrated => field.calibration is some(table)
      and unit == table.unit
      and table.convert(value) is :amount(amount)
      and low <= amount.units <= high
  }
}

// Whether or not one sample was reported, the next is reported just when it's a change or a
// crossing from that one. And no watch reports a value twice in a row.
pub proof fn each_change_is_told_once(rule: Rule, earlier: Sample?, first: Sample, next: Sample) {
  spec remembered = if rule.reports(first, earlier) { some(first) } else { earlier }
  claim if rule is :any_change { rule.reports(next, remembered) == (next != first) }
  claim if rule is :within_limits(_, _, _) {
    rule.reports(next, remembered) == (rule.state_of(next) != rule.state_of(first))
  }

  claim not rule.reports(first, remembered)
}
