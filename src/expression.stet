// Reads arithmetic expressions, and collects their steps into a formula.
import scan { Scanner }
import ./formula { Binary, Choice, Comparison, Formula, Input, Operation, Relation, Step, Unary }
import ./notation
import ./number { Number, OutOfRange, max_exponent }

const name_characters = ascii_set_where(c => c.is_letter() or c.is_digit() or c == '_')
const mantissa_characters = ascii_set("0123456789.")

// These are read together, so that the start of a mistake such as <> or < = isn't taken for a <.
const relation_characters = ascii_set("<>=! \t")

// A step's text is shortened if it's longer than this.
const max_text_size = 48

pub type Builder {
  inputs: List<Input> = [],
  steps: List<Step> = [],
  // The same operation on the same operands rounds the same way, so it's only given one step.
  known: Map<Operation, Size> = Map(),
  names: Map<Text, Size> = Map(),
  line: Int = 1,
  result: Size? = none,
}

pub fn Builder.new() -> Builder { Builder {} }

pub fn Builder.start_line(edit self, line: Int) { @line = line }

pub fn Builder.is_defined(self, name: Str) -> Bool { @names.has(name) }

pub fn Builder.declare(edit self, input: Input) {
  @inputs.push(input)
  step = @add_step(:input(@inputs.size - 1), 0, input.name)
  @names[input.name] = step
}

// Reads an expression and gives it a name. The last one that's defined is the formula's result.
pub fn Builder.define(edit self, name: Str, edit source: Scanner) {
  step = @read_sum(edit source) catch TooDeep {} { fail source.error("this is nested too deeply") }
  @names[name] = step
  @result = step
}

// Returns none if nothing was defined.
pub fn Builder.finish(self) -> Formula? {
  last = try @result
  Formula { inputs: @inputs, steps: @steps }.leading_to(last)
}

fn Builder.add_step(edit self, operation: Operation, offset: Size, text: Str) -> Size {
  if @known.get(operation) is some(step) { return step }
  @known[operation] = @steps.size
  @steps.push(Step { operation, line: @line, offset, text: abbreviated(text.trim()) })
  @steps.size - 1
}

fn abbreviated(text: Str) -> Text {
  if text.size <= max_text_size { return text }
  outline = without_groups(text)
  if outline.size <= max_text_size { return outline }
  "{outline.first_bytes(12).trim()} ... {outline.last_bytes(max_text_size - 17).trim()}"
}

// Leaves out what's in parentheses, so that the step's own operator stays in view.
fn without_groups(text: Str) -> Text {
  var outline = "", depth = 0
  for c in text.chars {
    if c == ')' { depth -= 1 }
    if depth == 0 { outline.push_char(c) }
    if c == '(' {
      if depth == 0 { outline.add("...") }
      depth += 1
    }
  }

  outline
}

fn Builder.read_sum(edit self, edit source: Scanner) -> Size {
  start = source.offset()
  var left = @read_product(edit source)
  while read_operator(edit source, [("+", :add), ("-", :subtract)]) is some(operator) {
    right = @read_product(edit source)
    left = @add_step(:binary(operator, left, right), start, source.text_since(start))
  }

  left
}

fn Builder.read_product(edit self, edit source: Scanner) -> Size {
  start = source.offset()
  var left = @read_factor(edit source)
  while read_operator(edit source, [("*", :multiply), ("/", :divide)]) is some(operator) {
    right = @read_factor(edit source)
    left = @add_step(:binary(operator, left, right), start, source.text_since(start))
  }

  if source.peek_byte() == '^' {
    fail source.error("write a power as a product, such as x*x, so that its roundings are known")
  }

  left
}

fn read_operator(edit source: Scanner, operators: [(Str, Binary)]) -> Binary? {
  for (symbol, operator) in operators {
    if source.eat_token(symbol) { return operator }
  }

  none
}

fn Builder.read_factor(edit self, edit source: Scanner) -> Size {
  max_depth 500  // This keeps the recursion within the stack.

  first = source.skip_to_token()
  start = source.offset()
  if source.eat("-") {
    operand = @read_factor(edit source)
    return @add_step(:unary(:negate, operand), start, source.text_since(start))
  }

  if source.eat("(") { return @read_until_close(edit source) }
  if first is some(byte) and mantissa_characters.has(byte) {
    value = read_number(edit source)
    return @add_step(:constant(value), start, source.text_since(start))
  }

  name = read_name(edit source) else fail source.error("expected a number, a name or (")
  if not source.eat_token("(") {
    return @names.get(name) else fail source.error_at(start, "{name} hasn't been defined")
  }

  if name == "if" { return @read_choice(edit source, start) }
  function = function_named(name)
    else fail source.error_at(start, "{name} isn't a function. There are sqrt and abs")
  argument = @read_until_close(edit source)
  @add_step(:unary(function, argument), start, source.text_since(start))
}

// Reads what follows the `if(` at `start`.
fn Builder.read_choice(edit self, edit source: Scanner, start: Size) -> Size {
  condition = @read_comparison(edit source)
  read_comma(edit source)
  yes = @read_sum(edit source)
  read_comma(edit source)
  no = @read_until_close(edit source)
  @add_step(:choose(Choice { condition, yes, no }), start, source.text_since(start))
}

fn read_comma(edit source: Scanner) {
  if not source.eat_token(",") {
    fail source.error("expected an operator or a comma, as in if(A < B, X, Y)")
  }
}

fn Builder.read_comparison(edit self, edit source: Scanner) -> Size {
  expected = "expected one comparison, which is <, <=, > or >="
  start = source.offset()
  left = @read_sum(edit source)
  symbol_start = token_start(edit source)
  symbol = source.eat_while(relation_characters).trim()
  relation = Relation.all.first_where(relation => relation.symbol == symbol)
    else fail source.error_at(symbol_start, expected)
  right = @read_sum(edit source)
  if source.skip_to_token() is some(next) and relation_characters.has(next) {
    fail source.error(expected)
  }

  @add_step(:compare(Comparison { relation, left, right }), start, source.text_since(start))
}

fn Builder.read_until_close(edit self, edit source: Scanner) -> Size {
  inner = @read_sum(edit source)
  if not source.eat_token(")") { fail source.error("expected an operator or )") }
  inner
}

table function_named(name: Str) -> Unary? {
  "sqrt" => :sqrt
  "abs"  => :abs
  else   => none
}

// Returns none, and reads nothing, if a name doesn't come next.
pub fn read_name(edit source: Scanner) -> Text? {
  first = try source.skip_to_token()
  if first.is_digit() or not name_characters.has(first) { return none }
  source.eat_while(name_characters)
}

// Reads a number that may have a sign.
pub fn read_number(edit source: Scanner) -> Number {
  _ = source.skip_to_token()
  start = source.offset()
  _ = source.eat("-") or source.eat("+")
  source.skip_while(mantissa_characters)
  if source.eat("e") or source.eat("E") {
    _ = source.eat("-") or source.eat("+")
    source.skip_while(mantissa_characters)
  }

  value = notation.read(source.text_since(start)) catch OutOfRange {} {
    fail source.error_at(start, "this number's exponent is beyond {max_exponent.with_commas()}")
  }

  value else fail source.error_at(start, "expected a number")
}

pub fn token_start(edit source: Scanner) -> Size {
  _ = source.skip_to_token()
  source.offset()
}
