// The words and colors for a verdict.
import ../rules/levels { Resource }
import ../rules/trouble { Trouble }
import ../rules/visits { Check }

pub type Tone = safe | tight | short | neutral

pub fn tone_of(trouble: Trouble?) -> Tone {
  found = trouble else return :safe
  if found.runs_out { :short } else { :tight }
}

table mishap(resource: Resource, runs_out: Bool) -> Str {
  :fresh   | true  => "The water would run dry"
  :waste   | true  => "The waste tank would overflow"
  :battery | true  => "The battery would go flat"
  :fresh   | false => "You'd be into your water reserve"
  :waste   | false => "You'd be into your waste room reserve"
  :battery | false => "You'd be into your battery reserve"
}

pub fn short_reason(trouble: Trouble) -> Text {
  "{if trouble.runs_out { "out of" } else { "low on" }} {supply(trouble.resource)}"
}

pub table supply(resource: Resource) -> Str {
  :fresh   => "water"
  :waste   => "waste room"
  :battery => "charge"
}

pub fn describe_trouble(trouble: Trouble) -> Text {
  phase = trouble.step.phase
  lather = if trouble.runs_out and phase != :dry { ", with the lather still in" } else { "" }
  "{mishap(trouble.resource, trouble.runs_out)} during the {phase.label.lower_ascii()}{lather}."
}

pub fn describe_shortfall(checks: [Check]) -> Text {
  missing = checks.filter(check => check.spare() < 0).map(check => {
    "{check.resource.unit.show(-check.spare())} more {supply(check.resource)}"
  })

  "To finish and keep your reserve, you need {in_a_sentence(missing)}."
}

pub fn describe_loss(names: [Text]) -> Text { "{in_a_sentence(names)} would no longer be safe" }

pub fn in_a_sentence(items: [Text]) -> Text {
  if items.size < 2 { return items.join("") }
  last = items.size - 1
  "{items[..last].join(", ")} and {items[last]}"
}
