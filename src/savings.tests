import ./counts
import ./plan
import ./samples { module_with, survey_of }

// Returns a line for each change, with its live objects and its saving, and then one for the total.
fn ranking(code: Str, rows: Str) -> List<Text> {
  survey = survey_of(module_with(code))
  live = counts.census_of("type,count\n{rows}", survey).live
  savings = savings_of(survey, plan.plan(survey), live)
  expect savings.ranked.sum(change => change.saved) == savings.bytes_before - savings.bytes_after

  lines = savings.ranked.map(change => {
    "{survey.structs[change.index].names[0].name} {change.live} {change.saved}"
  })

  lines + ["{savings.bytes_before} to {savings.bytes_after}"]
}

test "changes rank by the bytes that they save, and then by their live objects" {
  code = `
    type Unused struct { a bool; b int64; c bool }
    type Wide struct { d bool; b int64; c bool }
    type Narrow struct { a bool; b int32; c bool }
    type Tiny struct { a bool; b int16; c bool }
    `

  expect ranking(code, "game.Wide,10\ngame.Narrow,20\ngame.Tiny,30")
    == ["Narrow 20 80", "Wide 10 80", "Tiny 30 60", "Unused 0 0", "660 to 440"]
}

test "an inner struct is credited with what it saves in the structs that store it" {
  code = `
    type Item struct { a bool; b int64; c bool }
    type Bag struct { items [10]Item }
    type Player struct { a bool; bag Bag; held Item; c bool }
    `

  expect ranking(code, "game.Player,100\ngame.Item,5")
    == ["Item 1105 8840", "Player 100 800", "28120 to 18480"]
}

test "a saving that only turns into padding isn't counted" {
  code = `type In struct { a bool; b int16; c bool }; type Out struct { p *int; in In }`
  expect ranking(code, "game.Out,100") == ["In 100 0", "1600 to 1600"]
}
