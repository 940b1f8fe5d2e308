// A formula as the calculator runs it: a list of steps, each of which uses earlier ones.
import ./interval { Interval }
import ./number { Digits, Number }

// Without `digits`, an input is any real number in its range.
pub data Input { name: Text, range: Interval, digits: Digits? }

pub type Unary = negate | abs | sqrt
pub type Binary = add | subtract | multiply | divide

pub table Relation | symbol: Str {
  below            | "<"
  at_most          | "<="
  above            | ">"
  at_least         | ">="
}

// Its value is 1 if it holds, and otherwise 0.
pub data Comparison { relation: Relation, left: Size, right: Size }

// Returns the lesser side and then the greater, given whether the comparison holds.
pub fn Comparison.sides_in_order(self, holds: Bool) -> (Size, Size) {
  if holds == (@relation is :below | :at_most) { (@left, @right) } else { (@right, @left) }
}

// Its value is that of `yes` if the comparison at `condition` holds, and otherwise that of `no`.
pub data Choice { condition: Size, yes: Size, no: Size }

// An operand is the position of an earlier step.
pub type Operation =
  | input(Size)
  | constant(Number)
  | unary(Unary, Size)
  | binary(Binary, Size, Size)
  | compare(Comparison)
  | choose(Choice)

// `line`, `offset` and `text` are where and how the step was first written.
pub data Step { operation: Operation, line: Int, offset: Size, text: Text }

// The last step gives the result.
pub data Formula { inputs: List<Input>, steps: List<Step> } where steps.size > 0

pub fn Formula.has_branch(self) -> Bool { @steps.any(step => step.operation is :choose(_)) }

pub spec fn Formula.is_in_order(self) -> Bool {
  every at in 0..@steps.size { @steps[at].operation.uses_only_before(at) }
}

pub spec fn Operation.uses_only_before(self, step: Int) -> Bool {
  match self {
    :input(_) | :constant(_) => true
    :unary(_, operand) => operand < step
    :binary(_, left, right) => left < step and right < step
    :compare(Comparison { left, right, .. }) => left < step and right < step
    :choose(Choice { condition, yes, no }) => condition < step and yes < step and no < step
  }
}

pub spec fn Operation.uses(self, step: Int) -> Bool {
  match self {
    :input(_) | :constant(_) => false
    :unary(_, operand) => operand == step
    :binary(_, left, right) => left == step or right == step
    :compare(Comparison { left, right, .. }) => left == step or right == step
    :choose(Choice { condition, yes, no }) => condition == step or yes == step or no == step
  }
}

pub fn Operation.operands(self) -> List<Size> {
  claim every step: Size { result.has(step) == @uses(step) }

  match self {
    :input(_) | :constant(_) => []
    :unary(_, operand) => [operand]
    :binary(_, left, right) => [left, right]
    :compare(Comparison { left, right, .. }) => [left, right]
    :choose(Choice { condition, yes, no }) => [condition, yes, no]
  }
}

// Returns whether each step is needed outside of all arms, so that it runs for every input.
pub fn Formula.always_runs(self) -> List<Bool> {
  var is_needed = List.filled(@steps.size, false)
  is_needed[@steps.size - 1] = true
  for at, step in reverse @steps {
    if not is_needed[at] { continue }
    if step.operation is :choose(choice) {
      is_needed[choice.condition] = true
    } else {
      for operand in step.operation.operands() { is_needed[operand] = true }
    }
  }

  is_needed
}

// Returns whether the step at `last` depends on each step up to and including itself.
pub fn Formula.used_by(self, last: Size) -> List<Bool> {
  var is_used = List.filled(last + 1, false)
  is_used[last] = true
  for at in reverse 0..=last {
    if is_used[at] {
      for operand in @steps[at].operation.operands() { is_used[operand] = true }
    }
  }

  is_used
}

// Returns the formula whose result is the step at `last`, with only the steps and inputs it uses.
pub fn Formula.leading_to(self, last: Size) -> Formula {
  is_used = @used_by(last)
  var inputs = List<Input>(), steps = List<Step>(), moved_to = List<Size>()
  for at, step in @steps[..=last] {
    moved_to.push(steps.size)
    if not is_used[at] { continue }
    operation: Operation = match step.operation {
      :input(input) => {
        inputs.push(@inputs[input])
        :input(inputs.size - 1)
      }
      :constant(value) => :constant(value)
      :unary(operator, operand) => :unary(operator, moved_to[operand])
      :binary(operator, left, right) => :binary(operator, moved_to[left], moved_to[right])
      :compare(Comparison { relation, left, right }) =>
        :compare(Comparison { relation, left: moved_to[left], right: moved_to[right] })
      :choose(Choice { condition, yes, no }) =>
        :choose(Choice { condition: moved_to[condition], yes: moved_to[yes], no: moved_to[no] })
    }

    steps.push(Step { ..step, operation })
  }

  Formula { inputs, steps }
}

pub spec fn Formula.is_last_used_by(self, last_uses: [Size]) -> Bool {
  last_uses.size == @steps.size and every user in 0..@steps.size {
    every used in 0..user {
      if @steps[user].operation.uses(used) { last_uses[used] >= user }
    }
  }
}

// Returns, for each step, the last step that uses it, or itself if none does.
pub fn Formula.last_uses(self) -> List<Size> {
  claim @is_last_used_by(result)

  var last_uses = List<Size>()
  for at, step in @steps {
    invariant last_uses.size == at

    last_uses.push(at)
    for operand in step.operation.operands() { last_uses[operand] = at }
  }

  last_uses
}
