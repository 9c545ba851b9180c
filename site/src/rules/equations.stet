// One line of arithmetic, kept as data so that it can be both shown and checked.
import ./rates { Rate, Rates }
import ./steps { Phase }
import ./units { Unit }

// Where a figure comes from, which decides whether it's shown with a slider or as a link.
pub type Source =
  | worked_out
  | rate(Rate)
  | rinse_time
  | drive_time
  | plug_time
  | step_before
  | step_of_this_stop(Phase)

pub data Term { label: Text, unit: Unit, amount: Int, source: Source = :worked_out }

pub fn rate_term(rates: Rates, rate: Rate) -> Term {
  Term { label: rate.label, unit: rate.unit, amount: rates.get(rate), source: :rate(rate) }
}

pub table Operator | symbol: Str {
  plus             | "+"
  minus            | "−"
  times            | "×"
  over             | "÷"
  up_to            | "up to"
}

// The operators apply from left to right.
pub data Formula { first: Term, rest: List<(Operator, Term)> = [] }

pub type Rounding = exact | up | down

// `may_round` is the one way in which the answer may differ from the formula's true value.
pub data Equation { answer: Term, formula: Formula, may_round: Rounding = :exact }

pub fn Formula.new(take first: Term) -> Formula { Formula { first } }

pub fn Formula.then(take self, operator: Operator, take term: Term) -> Formula {
  @rest.push((operator, term))
  self
}

pub fn Formula.gives(take self, label: Str, unit: Unit, amount: Int) -> Equation {
  Equation { answer: Term { label, unit, amount }, formula: self }
}

pub fn Equation.rounded(take self, direction: Rounding) -> Equation {
  Equation { ..self, may_round: direction }
}

pub fn Formula.terms(self) -> List<Term> { [@first] + @rest.map(((_, term)) => term) }

data Fraction { top: Int, bottom: Int }

fn Term.exactly(self) -> Fraction {
  Fraction {
    top: @amount,
    bottom: if @unit == :percent { 100 } else if @unit.has_tenths { 10 } else { 1 },
  }
}

fn Fraction.apply(self, operator: Operator, other: Fraction) -> Fraction {
  (left, right, bottom) = (@top * other.bottom, other.top * @bottom, @bottom * other.bottom)
  match operator {
    :plus => Fraction { top: left + right, bottom }
    :minus => Fraction { top: left - right, bottom }
    :times => Fraction { top: @top * other.top, bottom }
    :over => Fraction { top: left, bottom: right }
    :up_to => Fraction { top: min(left, right), bottom }
  }
}

// How the answer differs from the formula's true value. The answer comes from the forecast and not
// from the formula, so this panics if they differ by more than rounding, or in her favor, sooner
// than show a false sum.
pub fn Equation.rounding(self) -> Rounding {
  @checked_rounding() else panic("an equation doesn't add up")
}

fn Equation.checked_rounding(self) -> Rounding? {
  var value = @formula.first.exactly()
  for (operator, term) in @formula.rest { value = value.apply(operator, term.exactly()) }

  excess = @answer.amount * value.bottom - value.top * @answer.exactly().bottom
  if excess.abs() >= value.bottom { return none }
  if excess == 0 { return :exact }

  direction: Rounding = if excess > 0 { :up } else { :down }
  if direction == @may_round { direction } else { none }
}
