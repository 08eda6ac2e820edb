import ./samples { plant_json, small_plant }

fn flaw_after_edit(text: Str, replacement: Str) -> Flaw? {
  json.decode<Plant>(plant_json.replace(text, replacement)).flaw()
}

expect small_plant().flaw() is none

test "a plant's names have to match up" {
  expect flaw_after_edit(`"K2", "kind"`, `"K1", "kind"`) == :listed_twice
  expect flaw_after_edit(`"K2", "rate"`, `"K1", "rate"`) == :connected_twice
  expect flaw_after_edit(`"W2", "rate": 700`, `"W1", "rate": 700`) == :connected_twice
  expect flaw_after_edit(`"W2", "rate": 700`, `"w2", "rate": 700`) == :unlisted_unit
  expect flaw_after_edit(`"D1", "rate"`, `"K1", "rate"`) == :unconnected_unit
}

test "a group needs parts" {
  dryer = `{"unit": {"name": "D1", "rate": 900}}`
  expect flaw_after_edit(dryer, each(`{"series": []}`, `{"parallel": []}`)) == :empty_group
}
