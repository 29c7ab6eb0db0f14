import ./shapes { tally_of }
import ./tally { Reading }
import ./units { Length, Vector }

fn on(deviation: Length) -> Reading {
  Reading { at: Vector.zero(), deviation, is_on_surface: true }
}

fn beyond(deviation: Length) -> Reading {
  Reading { at: Vector.zero(), deviation, is_on_surface: false }
}

test "a tolerance includes its limits, and nothing past them" {
  expect judge_region(tally_of([on(50), on(-50)]), 50, 2, true) == :passed
  expect judge_region(tally_of([on(50.1), on(0)]), 50, 2, true) == :failed
  expect judge_region(tally_of([on(0), on(-50.1)]), 50, 2, true) == :failed
}

test "too few points are unmeasured, whether they're good or bad" {
  expect judge_region(tally_of([]), 50, 1, true) == :unmeasured
  expect judge_region(tally_of([on(0)]), 50, 2, true) == :unmeasured
  expect judge_region(tally_of([on(900)]), 50, 2, true) == :unmeasured
}

test "a point beyond the edge can fail a region, but can't measure it" {
  expect judge_region(tally_of([on(0), beyond(1)]), 50, 2, true) == :unmeasured
  expect judge_region(tally_of([on(0), on(0), beyond(900)]), 50, 2, true) == :failed
}

test "without an alignment, a region neither passes nor fails" {
  expect judge_region(tally_of([on(each(0, 900))]), 50, 1, false) == :unaligned
}

test judge_part {
  [:passed, :passed]         => :passed
  [:passed, :unmeasured]     => :unmeasured
  [:unmeasured, :failed]     => :failed
  [:unmeasured, :unaligned]  => :unaligned
  [:passed, :incomplete]     => :incomplete
  [:incomplete, :unmeasured] => :unmeasured
  [:incomplete, :failed]     => :failed
  []                         => :unmeasured
}
