// Works out what the calculator stores for an answer: it rounds it, and may underflow or overflow.
import ./boxes { InputBox }
import ./exactness { Length, Register, Registers }
import ./flow { can_run }
import ./formula { Formula, Operation }
import ./interval { Interval }
import ./machine { Machine, is_as_known }
import ./math/decimals { has_length }
import ./math/real { Real, whole }
import ./meaning { Run }
import ./number { Digits, Number, greater, lesser }
import ./ranges
import ./terms { term_digits }
import ./underflow

// The most that a step's own rounding changes its answer, outright and as a part of that answer.
pub data Change { absolute: Number, relative: Number }

pub spec fn Change.allows(self, x: Real, held: Real) -> Bool {
  @relative.value() >= 0
    and held.sub(x).is_within(@absolute.real())
    and held.sub(x).is_within(@relative.real().mul(x.abs()))
}

// The calculator's register for an answer, and the most that putting it there changes it.
pub data StoredAnswer { register: Register, change: Change, may_underflow: Bool }

// `earlier` has the registers of the steps before this one. Fails with an Obstacle if the answer
// may overflow.
pub fn store(
  operation: Operation,
  answer: Interval,
  earlier: Registers,
  formula: Formula,
  calculator: Machine,
  digits: Digits,
) -> StoredAnswer {
  spec at = earlier.ranges.size
  claim if succeeds {
    every run: Run, box: InputBox {
      if earlier.hold(run.computed)
          and at < run.computed.size
          and run.computed.size == formula.steps.size
          and boxes.holds(box, run.inputs)
          and meaning.are_short_enough(formula, run.inputs)
          and can_run(operation, earlier.obstacles, run.computed)
          and answer.holds(run.answer(operation))
          and calculator.stores(run.answer(operation), run.computed[at]) {
        result.register.holds(run.computed[at])
          and not calculator.overflows(run.computed[at])
          and result.change.allows(run.answer(operation), run.computed[at])
      }
    }
  }

  is_constant = earlier.gives_constant(formula, operation)
  length = earlier.answer_length(formula, operation, answer, digits)
  rounded = round_answer(calculator, answer, length, is_constant)
  least_order = underflow.answer_order(earlier, operation)
  may_underflow = calculator.may_underflow(rounded.range, least_order)
  stored = if may_underflow { rounded.with_underflow(calculator, answer) } else { rounded }
  if calculator.may_overflow(stored.range) {
    fail ranges.overflow(earlier.ranges.size, stored.range)
  }

  held_order = calculator.held_order(stored.range, least_order)
  prove every x: Real, near: Real {
    if answer.holds(x)
        and calculator.rounds(x, near)
        and (if length is some(count) { has_length(x, count) } else { true })
        and is_as_known(x, least_order) {
      held = calculator.after_underflow(near)
      stored.describes(x, held) and is_as_known(held, held_order) and not calculator.overflows(held)
    }
  } by {
    machine.keeps_least_order(calculator, x, near, least_order else 0)
    prove is_as_known(near, least_order)
  }

  is_kept = stored.change.absolute.is_zero()
  last_place = if is_kept { earlier.answer_place(operation, digits) } else { none }
  prove every x: Real, held: Real {
    if is_kept and stored.change.allows(x, held) { held == x }
  } by {
    real.sub_undoes_add(held, x)
  }

  register = Register(stored.range, stored.length, last_place, held_order, is_constant)
  StoredAnswer { register, change: stored.change, may_underflow }
}

// The range and length of an answer once it's rounded, and the most that this changes it.
data RoundedRange { range: Interval, length: Length, change: Change }

spec fn RoundedRange.describes(self, x: Real, held: Real) -> Bool {
  @range.holds(held) and has_length(held, @length) and @change.allows(x, held)
}

fn round_answer(
  calculator: Machine,
  answer: Interval,
  length: Length?,
  is_constant: Bool,
) -> RoundedRange {
  claim if succeeds {
    every x: Real, rounded: Real {
      if answer.holds(x)
          and calculator.rounds(x, rounded)
          and (if length is some(count) { has_length(x, count) } else { true }) {
        result.describes(x, rounded)
      }
    }
  } by {
    machine.shortens(calculator, x, rounded)
    if length is some(count) and count <= calculator.precision {
      decimals.lengthen(x, count, calculator.precision)
      machine.keeps_short(calculator, x, rounded)
    }
  }

  relative = calculator.relative_error()
  if length is some(short) and short <= calculator.precision {
    return RoundedRange {
      range: answer,
      length: short,
      change: Change { absolute: Number(0), relative },
    }
  }

  range = calculator.round(answer)
  most = calculator.absolute_error(answer)
  absolute = if is_constant {
    lesser(most, range.sub(answer, term_digits).magnitude())
  } else {
    most
  }

  RoundedRange { range, length: calculator.precision, change: Change { absolute, relative } }
}

// An answer that underflows is lost altogether.
fn RoundedRange.with_underflow(self, calculator: Machine, answer: Interval) -> RoundedRange {
  claim every x: Real, rounded: Real {
    if answer.holds(x) and calculator.rounds(x, rounded) and @describes(x, rounded) {
      result.describes(x, calculator.after_underflow(rounded))
    }
  } by {
    decimals.length_of_zero(@length)
  }

  loss = Change { absolute: calculator.underflow_error(answer), relative: Number(1) }
  prove every x: Real {
    if x.neg().is_within(loss.absolute.real()) { loss.allows(x, whole(0)) }
  } by {
    decimals.of_whole(1)
    real.within_by_size(x, x.abs())
  }

  RoundedRange { range: calculator.flush(@range), length: @length, change: @change.either(loss) }
}

fn Change.either(self, other: Change) -> Change {
  claim every x: Real, held: Real {
    if @allows(x, held) or other.allows(x, held) { result.allows(x, held) }
  } by {
    // The result is as large as each of the two.
    larger_change_allows(self, result, x, held)
    larger_change_allows(other, result, x, held)
  }

  Change {
    absolute: greater(@absolute, other.absolute),
    relative: greater(@relative, other.relative),
  }
}

proof fn larger_change_allows(change: Change, larger: Change, x: Real, held: Real) {
  require change.absolute.value() <= larger.absolute.value()
  require change.relative.value() <= larger.relative.value()
  claim if change.allows(x, held) { larger.allows(x, held) }

  (part, larger_part) = (change.relative.real(), larger.relative.real())
  real.abs_is_size(x)
  real.multiply_both(part, larger_part, x.abs())
  real.negate_both(part.mul(x.abs()), larger_part.mul(x.abs()))
  real.negate_both(change.absolute.real(), larger.absolute.real())
}
