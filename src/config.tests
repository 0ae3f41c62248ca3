const example: [u8] = embed "../example/plant.json"

// Returns the complaint about the example after one edit.
fn complaint(from: Str, to: Str) -> Text {
  _ = parse(example.replace(from, to)) catch e { return "{e}" }
  "accepted"
}

test "the example is read" {
  plant = parse(example)
  expect plant.staging.start_delay_seconds == 2m and plant.timeouts.flow_seconds == 30s
  expect plant.units.map(unit => (Int(unit.capacity_kw), unit.priority))
    == [(1000, 0), (1000, 0), (500, 1)]
}

test "settings that make no sense are refused" {
  expect complaint(": 70", ": 90").contains("must be less than start_above_percent")
  expect complaint(": 90,", ": 101,").contains("staging.start_above_percent")
  expect complaint(": 120", ": 0").contains("must be more than 0 seconds")
  expect complaint(": 600", ": -1").contains("can't be negative")
  expect complaint(": 10,", ": 30,").contains("must be less than each timeout")
  expect complaint(": 500", ": 0").contains("capacity_kw must be more than 0")
  expect complaint(": 500", ": 4294967296").contains("units[2].capacity_kw")
  expect complaint(`"B"`, `"A"`).contains("no name twice")
  expect complaint(`"B"`, each(`""`, `"B 2"`)).contains("must be made of letters")
  expect complaint("priority", "priorty").contains("priorty")
}

test "a reading's maximum age is optional, above 0 and less than both delays" {
  age = `"max_reading_age_seconds": 100`
  expect parse(example).staging.max_reading_age_seconds == 100s
  expect parse(example.replace(",\n    {age}", "")).staging.max_reading_age_seconds is none
  expect complaint(age, age.replace("100", each("0.001", "119.999"))) == "accepted"
  expect complaint(age, age.replace("100", each("0", "-1", "120", "300")))
    .contains("max_reading_age_seconds")
  expect complaint(": 300", ": 100").contains("max_reading_age_seconds must be less than both")
}

test "the time to rotate after is optional, and above 0" {
  age = `"max_reading_age_seconds": 100`
  setting = age + `, "rotate_after_seconds": `
  expect parse(example).staging.rotate_after_seconds is none
  expect parse(example.replace(age, setting + "null")).staging.rotate_after_seconds is none
  expect parse(example.replace(age, setting + "0.5")).staging.rotate_after_seconds == 500ms
  expect complaint(age, setting + each("0", "-1")).contains("rotate_after_seconds")
}

test "the start gap is optional, and above 0" {
  age = `"max_reading_age_seconds": 100`
  setting = age + `, "start_gap_seconds": `
  expect parse(example).staging.start_gap_seconds is none
  expect parse(example.replace(age, setting + "null")).staging.start_gap_seconds is none
  expect parse(example.replace(age, setting + "0.5")).staging.start_gap_seconds == 500ms
  expect complaint(age, setting + each("0", "-1")).contains("start_gap_seconds")
}

test "a plant needs a unit" {
  (settings, _) = example.cut('[')
  expect parse(concat([settings, "[]}"])) fails json.Error { path: "units", .. }
}
