import random
import ./counts
import ./plan
import ./samples { module_with, random_code, random_table, survey_of }

// Returns a line for each change, with its live objects and its saving, and then one for the total.
fn ranking(code: Str, rows: Str) -> List<Text> {
  survey = survey_of(module_with(code))
  census = counts.census_of("type,count\n{rows}", survey)
  savings = savings_of(survey, plan.plan(survey), census)
  expect savings.ranked.sum(change => change.saved) == savings.bytes_before - savings.bytes_after

  lines = savings.ranked.map(change => {
    "{survey.structs[change.index].names[0].name} {change.live} {change.saved}"
  })

  lines + ["{savings.bytes_before} to {savings.bytes_after}"]
}

test "changes rank by the bytes that they save, and then by their live objects" {
  code = `
    type Unused struct { a bool; b int64; c bool }
    type Wide struct { d bool; b int64; c bool }
    type Narrow struct { a bool; b int32; c bool }
    type Tiny struct { a bool; b int16; c bool }
    `

  expect ranking(code, "game.Wide,10\ngame.Narrow,20\ngame.Tiny,30")
    == ["Narrow 20 80", "Wide 10 80", "Tiny 30 60", "Unused 0 0", "660 to 440"]
}

test "an inner struct is credited with what it saves in the structs that store it" {
  code = `
    type Item struct { a bool; b int64; c bool }
    type Bag struct { items [10]Item }
    type Player struct { a bool; bag Bag; held Item; c bool }
    `

  expect ranking(code, "game.Player,100\ngame.Item,5")
    == ["Item 1105 8840", "Player 100 800", "28120 to 18480"]
}

test "a saving that only turns into padding isn't counted" {
  code = `type In struct { a bool; b int16; c bool }; type Out struct { p *int; in In }`
  expect ranking(code, "game.Out,100") == ["In 100 0", "1600 to 1600"]
}

// A struct's size when only the reorderings before `turn` have been made.
fn size_at_turn(survey: Survey, outcomes: [Outcome], index: Size, turn: Size) -> Int {
  slots = survey.structs[index].fields.map(field => {
    size = if field.nested is some(nested) {
      nested.copies * size_at_turn(survey, outcomes, nested.index, turn)
    } else {
      field.size
    }

    layout.Slot { size, alignment: field.alignment, group: 0 }
  })

  if index < turn and outcomes[index].decision is :reordered(order) {
    layout.size_in_order(slots, order)
  } else {
    layout.size_of(slots)
  }
}

fn copies_in(survey: Survey, outer: Size, inner: Size) -> Int {
  if outer == inner { return 1 }
  stored = survey.structs[outer].fields.filter_map(field => field.nested)
  stored.sum(nested => nested.copies * copies_in(survey, nested.index, inner))
}

test "each credit and count matches a plain model's, and no change costs memory" {
  var rng = random.new(4)
  for _ in 0..100 {
    survey = survey_of(module_with(random_code(edit rng)))
    outcomes = plan.plan(survey)
    live = List.filled_by(outcomes.size, _ => Count(rng.below(1000)))
    for change in savings_of(survey, outcomes, Census { live, unknown_names: [] }).ranked {
      var expected = Change { index: change.index, live: 0, saved: 0 }
      for at, count in live {
        before = size_at_turn(survey, outcomes, at, change.index)
        expected.saved += count * (before - size_at_turn(survey, outcomes, at, change.index + 1))
        expected.live += count * copies_in(survey, at, change.index)
      }

      expect change == expected and change.saved >= 0
    }
  }
}

test "each credit in heap bytes matches a plain model's" {
  var rng = random.new(5)
  for _ in 0..100 {
    survey = survey_of(module_with(random_code(edit rng)))
    outcomes = plan.plan(survey)
    census = counts.census_of(random_table(edit rng, survey), survey, is_heap: true)
    for change in savings_of(survey, outcomes, census).ranked {
      var expected = 0
      for at, _ in outcomes {
        expected += census.bytes(at, Size(size_at_turn(survey, outcomes, at, change.index)))
        expected -= census.bytes(at, Size(size_at_turn(survey, outcomes, at, change.index + 1)))
      }

      expect change.saved == expected and change.saved >= 0
    }
  }
}
