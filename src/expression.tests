import random { Rng }
import ./interval { Interval }

// Reads an expression in x and y.
fn formula_of(text: Str) -> Formula {
  var builder = Builder.new(), source = scan.new(text)
  for name in ["x", "y"] {
    builder.declare(Input { name, range: Interval.whole(1), digits: none })
  }

  builder.define("result", edit source)
  source.expect_end()
  builder.finish() else panic("a result was defined")
}

fn steps_of(text: Str) -> Text { formula_of(text).steps.map(step => step.text).join("; ") }

test steps_of {
  "x + y * 2"         => "x; y; 2; y * 2; x + y * 2"
  "x - y - 1e-3"      => "x; y; x - y; 1e-3; x - y - 1e-3"
  "x / y*x"           => "x; y; x / y; x / y*x"
  "-x * (y + .5)"     => "x; y; -x; .5; y + .5; -x * (y + .5)"
  "sqrt(abs(y))"      => "y; abs(y); sqrt(abs(y))"
  "(x + 1) * (x+1.0)" => "x; 1; x + 1; (x + 1) * (x+1.0)"
}

test "branches share a comparison" {
  expect steps_of("if(x<-1, 2, y) * if (x < -1, y, 2)")
    == "x; y; 1; -1; x<-1; 2; if(x<-1, 2, y); if (x < -1, y, 2); if(x<-1, 2, y) * if (x < -1, y, 2)"
}

// An expression with as few parentheses as it needs, and with all of them. `rank` is how tightly
// its outermost operator binds.
data Sample { terse: Text, full: Text, rank: Int = 3 }

fn Sample.as_operand(self, rank: Int) -> Text {
  if @rank < rank { "({@terse})" } else { @terse }
}

fn random_expression(edit rng: Rng, depth: Int) -> Sample {
  if depth == 0 or rng.below(5) == 0 {
    leaf = ["x", "y", "2", "20", "0.2", "2e-7"][rng.below(6)]
    return Sample { terse: leaf, full: leaf }
  }

  a = random_expression(edit rng, depth - 1)
  if rng.below(4) == 0 {
    function = ["-", "abs", "sqrt"][rng.below(3)]
    operand = a.as_operand(if function == "-" { 3 } else { 4 })
    return Sample { terse: "{function}{operand}", full: "{function}({a.full})" }
  }

  b = random_expression(edit rng, depth - 1)
  if rng.below(5) == 0 {
    relation = ["<", "<=", ">", ">="][rng.below(4)]
    yes = random_expression(edit rng, depth - 1)
    no = random_expression(edit rng, depth - 1)
    return Sample {
      terse: "if({a.terse}{relation}{b.terse},{yes.terse},{no.terse})",
      full: "if({a.full}{relation}{b.full},{yes.full},{no.full})",
    }
  }

  (symbol, rank) = [("+", 1), ("-", 1), ("*", 2), ("/", 2)][rng.below(4)]
  Sample {
    terse: "{a.as_operand(rank)}{symbol}{b.as_operand(rank + 1)}",
    full: "({a.full}{symbol}{b.full})",
    rank,
  }
}

fn in_full(formula: Formula, step: Size) -> Text {
  match formula.steps[step].operation {
    :input(input) => formula.inputs[input].name
    :constant(value) => notation.write(value)
    :unary(:negate, operand) => "-({in_full(formula, operand)})"
    :unary(function, operand) => "{function.name}({in_full(formula, operand)})"
    :binary(operator, left, right) => {
      symbol = match operator {
        :add => "+"
        :subtract => "-"
        :multiply => "*"
        :divide => "/"
      }

      "({in_full(formula, left)}{symbol}{in_full(formula, right)})"
    }
    :compare(Comparison { relation, left, right }) =>
      "{in_full(formula, left)}{relation.symbol}{in_full(formula, right)}"
    :choose(Choice { condition, yes, no }) =>
      "if({in_full(formula, condition)},{in_full(formula, yes)},{in_full(formula, no)})"
  }
}

// The proofs start from the steps, so they'd never notice that those were for another formula.
test "the steps are those of the expression, in the order that it groups them" (seed: u32) {
  var rng = random.new(seed)
  sample = random_expression(edit rng, 5)
  formula = formula_of(sample.terse)
  expect in_full(formula, formula.steps.size - 1) == sample.full
}

test "an input that isn't used is left out" {
  formula = formula_of("2 - y")
  expect formula.inputs.map(input => input.name) == ["y"]
  expect formula.steps.map(step => step.operation)
    == [:input(0), :constant(Number(2)), :binary(:subtract, 1, 0)]
}

test "a long step is shortened in the middle" {
  formula = formula_of("x{" + 1".repeat(40)} - y")
  expect formula.steps.last()?.text == "x + 1 + 1 + ... + 1 + 1 + 1 + 1 + 1 + 1 + 1 - y"
}

test "a long step loses what's in its parentheses first" {
  formula = formula_of("x * (1 - (y{" + 1".repeat(40)})) - sqrt(y)")
  expect formula.steps.last()?.text == "x * (...) - sqrt(...)"
}

fn mistake_in(text: Str) -> Text {
  _ = formula_of(text) catch e { return "{e.column}: {e.message}" }
  "none"
}

test mistake_in {
  "x +"          => "4: expected a number, a name or ("
  "x + z"        => "5: z hasn't been defined"
  "sin(x)"       => "1: sin isn't a function. There are sqrt and abs"
  "(x y)"        => "4: expected an operator or )"
  "x ^ 2"        => "3: write a power as a product, such as x*x, so that its roundings are known"
  "1.2.3"        => "1: expected a number"
  "1e9999999999" => "1: this number's exponent is beyond 1,000,000,000"
}

test "a branch needs one of the four comparisons" {
  expected = "expected one comparison, which is <, <=, > or >="
  wrong =
    each("== 1", "= 1", "!= 1", "<> 1", "=< 1", "=> 1", "<< 1", "< = 1", "\u{2264} 1", "y", "")
  expect mistake_in("if(x {wrong}, 2, 3)") == "6: {expected}"
  expect mistake_in("if(0 < x < 1, 2, 3)") == "10: {expected}"
}

test "a branch needs two arms, and a comparison needs a branch" {
  expect mistake_in("if(x < 1)") == "9: expected an operator or a comma, as in if(A < B, X, Y)"
  expect mistake_in("if(x < 1, 2)") == "12: expected an operator or a comma, as in if(A < B, X, Y)"
  expect mistake_in("if(x < 1, , 3)") == "11: expected a number, a name or ("
  expect mistake_in("if(x < 1, 2, 3, 4)") == "15: expected an operator or )"
  expect mistake_in(each("x < 1", "sqrt(x < 1)", "if((x < 1), 2, 3)", "if(x < 1, y < 2, 3)"))
    != "none"
}

expect mistake_in("if(".repeat(5000)) == "1501: this is nested too deeply"
expect mistake_in("(".repeat(5000)) == "501: this is nested too deeply"
