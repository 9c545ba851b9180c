import ./helpers { sample_with }
import ./rates { Amount, Rate }

// Juno arrives with 116.5 L of water, 21.3 L of waste and 550 Wh used. Her wash sprays 15.4 L and
// drains 13.9, her rinse sprays 36.8 and drains 33.2, and her whole groom takes 1212 Wh.
fn trouble_with(rates: [(Rate, Amount)]) -> Text {
  trouble = first_trouble(sample_with(rates)) else return "none"
  "{trouble.step.title()}: {trouble.resource.name} {if trouble.runs_out { "out" } else { "low" }}"
}

test "the earliest step that goes wrong is named, whichever resource it lacks" {
  expect trouble_with([(:fresh_tank, 700), (:waste_tank, 340)]) == "Juno · Wash: waste out"
  expect trouble_with([(:fresh_tank, 800), (:waste_tank, 700), (:waste_reserve, 400)])
    == "Juno · Wash: waste low"
}

test "running out is named, though another resource is low sooner" {
  expect trouble_with([(:fresh_tank, 800), (:battery, 1700)]) == "Juno · Blow-dry: battery out"
}

test "if two resources run out in one step, the water is named" {
  expect trouble_with([(:fresh_tank, 700), (:waste_tank, 600)]) == "Juno · Rinse: fresh out"
}

test "a van that sets off inside its reserve goes wrong at the wash, and not on the drive" {
  expect trouble_with([(:fresh_tank, 500), (:fresh_reserve, 600)]) == "Biscuit · Wash: fresh low"
}
