import ./dictionary

fn whole(number: Raw) -> Sample { :number(number, none) }
fn volts(millionths: Raw) -> Sample { :number(millionths, Frozen.of("V")) }
fn millivolts(millionths: Raw) -> Sample { :number(millionths, Frozen.of("mV")) }

// The positions of the samples that a new watch reports.
fn reported(rule: Rule, samples: [Sample]) -> List<Int> {
  var positions = List<Int>(), last: Sample? = none
  for i, sample in samples {
    if rule.reports(sample, last) {
      positions.push(i)
      last = sample
    }
  }

  positions
}

test "a sample is the value as it's shown" {
  fields = dictionary.parse("version 1\ntable t V 0:0 3:0.000001\nfield a s8 t\nfield b u8").fields
  expect [-1, 0, 1, 2, 3, 4].map(value => sample_of(fields[0], :calibrated, value))
    == [:below_table, volts(0), volts(0), volts(1), volts(1), :above_table]
  expect sample_of(fields[0], :raw, 4) == whole(4)
  expect sample_of(fields[1], :calibrated, 4) == :no_table
}

test "a plain watch reports the first value, and then any difference" {
  samples = [volts(1), volts(1), millivolts(1), :no_table, :no_table, :above_table, volts(1)]
  expect reported(:any_change, samples) == [0, 2, 3, 5, 6]
}

test "a step is measured from the last value that was reported, in either direction" {
  samples = [0, 1, 2, 3, 5, 1, 0, 0].map(number => whole(number))
  expect reported(:by_step(3, none), samples) == [0, 3, 6]
}

test "the largest step is measured exactly" {
  samples = [-0x8000_0000_0000_0000, 0x7fff_ffff_ffff_fffe, i128(0x7fff_ffff_ffff_ffff)]
  expect reported(:by_step(0xffff_ffff_ffff_ffff, none), samples.map(n => whole(n))) == [0, 2]
}

test "a step ignores no difference that it can't measure" {
  other: Sample = each(Sample.below_table, :above_table, :no_table, millivolts(1))
  samples = [volts(1), other, other, millivolts(2), volts(2), volts(3)]
  expect reported(:by_step(100, Frozen.of("V")), samples) == [0, 1, 3, 4]
}

test "both limits are ok, and what can't be measured is unknown" {
  rule = Rule.within_limits(-1, 1, Frozen.of("V"))
  expect [-2, -1, 1, 2].map(n => rule.state_of(volts(n))) == [:low, :ok, :ok, :high]
  expect rule.state_of(each(Sample.below_table, :above_table, :no_table, millivolts(0))) == :unknown
}

test "limits report only a change of state" {
  samples = [volts(0), volts(1), volts(2), volts(9), volts(-9), :no_table, millivolts(0), volts(0)]
  expect reported(:within_limits(-1, 1, Frozen.of("V")), samples) == [0, 2, 4, 5, 7]
}
