import ./plan
import ./samples { module_with, survey_of }
import ./splice

// Returns the code with its structs reordered, and two spaces for each tab.
fn moved(code: Str) -> Text {
  sources = module_with(code)
  survey = survey_of(sources)
  [file] = splice.edited_files(sources, moves(sources, survey, plan.plan(survey))) else return ""
  file.contents.utf8_lossy().trim_prefix("package game").trim().replace("\t", "  ")
}

test "comments and tags go with their fields" {
  before = `
    type T struct { // About T.
      // Above a.
      a bool "json:\"a\"" // After a, é.

      // A heading.

      /* Above b. */
      b int64 /* One. */ // Two.

      c, d bool
      // The end.
    }
    `

  expect moved(before) == `
    type T struct { // About T.
      // A heading.

      /* Above b. */
      b int64 /* One. */ // Two.

      // Above a.
      a bool "json:\"a\"" // After a, é.

      c, d bool
      // The end.
    }
    `
}

test "semicolons and Windows line endings are understood" {
  code = each(
    `type T struct{a bool;b int;c bool}`,
    `type T struct { a bool ; b int ; c bool ; }`,
    "type T struct \{\r\n\ta bool;\r\n\r\n\tb int\r\n\tc bool }\r",
  )

  expect moved(code) == "type T struct \{\n  b int\n  a bool\n  c bool\n}"
}

test "embedded fields, fields of several lines and local structs move too" {
  before = `
    func f() {
      type T struct {
        ok bool
        error

        // Where it is.
        at struct {
          x bool
          y int
          z bool
        }
        done bool
      }
    }
    `

  expect moved(before) == `
    func f() {
      type T struct {
        error

        // Where it is.
        at struct {
          x bool
          y int
          z bool
        }

        ok   bool
        done bool
      }
    }
    `
}

test "fields that are still neighbors keep the blank line between them" {
  expect moved("type T struct \{\na bool\nb int\n\nc int\nd bool\n}")
    == "type T struct \{\n  b int\n\n  c int\n  a bool\n  d bool\n}"
}
