// A claim about every run would say nothing of an input that had no run. But every input has one.
part of meaning

pub proof fn every_input_has_a_run(formula: Formula, calculator: Machine, inputs: [Real]) {
  require formula.is_in_order(), are_short_enough(formula, inputs)
  claim any run: Run { run.inputs == inputs and run.follows(formula, calculator) }

  has_start(formula, calculator, inputs, formula.steps.size)
}

// A run only records what's held, but that hides no overflow of what was rounded.
pub proof fn underflow_hides_no_overflow(calculator: Machine, rounded: Real) {
  claim calculator.overflows(calculator.after_underflow(rounded)) == calculator.overflows(rounded)

  if calculator.exponents is some(exponents) {
    decimals.raise_exponent(1, exponents.low, exponents.high + 1)
  }
}

// Whether this is a run of the first `count` steps.
spec fn Run.starts(
  self,
  formula: Formula,
  calculator: Machine,
  inputs: [Real],
  count: Int,
) -> Bool {
  @inputs == inputs
    and count <= formula.steps.size
    and @exact.size == count
    and @computed.size == count
    and every at in 0..count { @takes_step(formula.steps[at].operation, calculator, at) }
}

spec fn Run.takes_step(self, operation: Operation, calculator: Machine, at: Int) -> Bool {
  item(@exact, at) == answer_of(operation, @inputs, @exact)
    and @gives(operation, calculator, item(@computed, at))
}

proof fn has_start(formula: Formula, calculator: Machine, inputs: [Real], count: Int) {
  require formula.is_in_order(), 0 <= count <= formula.steps.size
  decreases count
  claim any run: Run { run.starts(formula, calculator, inputs, count) }

  if count == 0 {
    prove Run { inputs, exact: [], computed: [] }.starts(formula, calculator, inputs, 0)
    return
  }

  operation = formula.steps[count - 1].operation
  has_start(formula, calculator, inputs, count - 1)
  prove every start: Run {
    if start.starts(formula, calculator, inputs, count - 1) {
      any run: Run { run.starts(formula, calculator, inputs, count) }
    }
  } by {
    machine.every_number_rounds(calculator, start.answer(operation))
    truth = answer_of(operation, start.inputs, start.exact)
    prove every rounded: Real {
      if calculator.rounds(start.answer(operation), rounded) {
        any run: Run { run.starts(formula, calculator, inputs, count) }
      }
    } by {
      stored = calculator.after_underflow(rounded)
      held = if is_rounded(operation) { stored } else { start.answer(operation) }
      longer = Run {
        inputs: start.inputs,
        exact: start.exact + [truth],
        computed: start.computed + [held],
      }

      prove every at in 0..count {
        longer.takes_step(formula.steps[at].operation, calculator, at)
      }
    }
  }
}
