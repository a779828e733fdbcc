// These tests run the real main, and Go's real type checker, on a simulated machine. This file has
// the set-up and the basic job, and each main_*.tests beside it has one option or topic.
import file_details
import server/scenarios { CommandResult, check_concurrent, read_file, run_command, write_file }

const usual_settings: [Str] = ["HOME=home", "GOROOT=testdata/goroot"]

// Runs a scene with these files, and with `table_text` in live.csv. The module is in the folder m,
// and is named m unless the files have a go.mod of their own.
pub fn with_module(
  files: [(Str, Str)],
  table_text: Str,
  environment: [Str] = usual_settings,
  scene: fn(),
) {
  scenarios.run(main, autostart: false, settings: environment, () => {
    write_file("live.csv", table_text)
    write_file("m/go.mod", "module m\n\ngo 1.24\n")
    for (path, text) in files { write_file(path, text) }
    scene()
  })
}

// A run that succeeds, and prints these lines.
pub fn printed(lines: Str) -> CommandResult { CommandResult { stdout: "{lines}\n" } }

pub fn refusal(exit_code: u8, message: Str) -> CommandResult {
  CommandResult { exit_code, stderr: "padtrim: {message}\n" }
}

pub fn are_unchanged(files: [(Str, Str)]) -> Bool {
  files.all(((path, text)) => read_file(path) == text)
}

// Makes a file with a blank line between its parts, and a line for each import.
pub fn go_file(package_name: Str, imports: [Str], declarations: [Str]) -> Text {
  lines = imports.map(path => "\t\"{path}\"\n").join("")
  block = if imports.is_empty() { "" } else { "import (\n{lines})\n\n" }
  "package {package_name}\n\n{block}{declarations.join("\n\n")}"
}

// A file that declares one struct, which could go from 24 bytes to 16.
pub fn loose_file(package_name: Str, name: Str, mark: Str = "") -> Text {
  "package {package_name}\n\n{mark}type {name} struct \{\n\tA bool\n\tB int64\n\tC bool\n}\n"
}

// Item and Move could each go from 24 bytes to 16.
pub const item_type = `
  type Item struct {
    Cursed bool
    Weight int64
    Count  uint8
  }
  `

pub const move_type = `
  type Move struct {
    Kind uint8
    Tick int64
    Dir  uint8
  }
  `

const types = `
  package game

  type Item struct {
    Cursed bool
    Weight float64
    Worn   bool
  }

  type Bag struct{ Items [4]Item }

  type Player struct {
    Alive bool
    Bag   Bag
    Level uint8
  }

  //padtrim:fixed
  type Packet struct{ Head Header }

  type Header struct {
    Kind  uint8
    Tick  uint32
    Flags uint8
  }

  var Sword = Item{true, 3.5, false}
  `

const spawn = `
  package spawn

  import "game"

  var Ann = game.Player{true, game.Bag{}, 7}
  `

pub const game: [(Str, Str)] = [
  ("m/go.mod", "module game\n"),
  ("m/game.go", types),
  ("m/spawn/spawn.go", spawn),
]

pub const game_counts = "type,count\ngame.Player,1000\ngame.Item,50\nstring,9\n"

const full_report = `
  Rank  Struct        Live  Size  New size  Bytes saved  Declared at
     1  game.Item    4,050    24        16       32,400  game.go:3
     2  game.Player  1,000   112        72        8,000  game.go:11

  Reordered    New order
  game.Item    Weight, Cursed, Worn
  game.Player  Bag, Alive, Level

  Shrinks with its contents  Size  New size
  game.Bag                     96        64

  Left alone   Size  Could be  Why
  game.Header    12         8  stored in a struct that's marked as fixed (game.go:18)

  In the table, but not a struct of this module
  string

  Reordering 2 structs saves 40,400 of 113,200 live bytes.
  `

const new_types = `
  package game

  type Item struct {
    Weight float64
    Cursed bool
    Worn   bool
  }

  type Bag struct{ Items [4]Item }

  type Player struct {
    Bag   Bag
    Alive bool
    Level uint8
  }

  //padtrim:fixed
  type Packet struct{ Head Header }

  type Header struct {
    Kind  uint8
    Tick  uint32
    Flags uint8
  }

  var Sword = Item{Cursed: true, Weight: 3.5, Worn: false}
  `

test "the report ranks the changes, and says what's left alone" with scenarios {
  with_module(game, game_counts, () => {
    ending = "Nothing was saved. With --write, this rewrites 2 files and repairs 2 literals."
    expect run_command("m live.csv") == printed("{full_report}\n{ending}")
    expect are_unchanged(game)
  })
}

test "--write saves the new source, and leaves nothing for a second run" with scenarios {
  with_module(game, game_counts, () => {
    ending = "Rewrote 2 files, and repaired 2 literals."
    expect run_command("m live.csv --write") == printed("{full_report}\n{ending}")
    expect read_file("m/game.go") == new_types.replace("\n  ", "\n\t") + "\n"
    expect read_file("m/spawn/spawn.go")
      == spawn.replace("true, game.Bag\{}, 7", "Alive: true, Bag: game.Bag\{}, Level: 7") + "\n"
    expect run_command("m live.csv -w").stdout.ends_with("There's nothing to reorder.\n")
  })
}

test "--write keeps a group side by side, with its comments" with scenarios {
  code = `
    package main

    type Player struct {
      Online bool
      Health int16 //padtrim:together guarded
      Gold   int64
      Lock   int32 //padtrim:together guarded
      Team   uint8
    }

    var ann = Player{true, 1, 2, 3, 4}

    func main() {}
    `

  expected = `
    Rank  Struct        Live  Size  New size  Bytes saved  Declared at
       1  main.Player  1,000    24        16        8,000  main.go:3

    Reordered    New order
    main.Player  Gold, Online, Team, Health, Lock

    Reordering 1 struct saves 8,000 of 24,000 live bytes.
    Rewrote 1 file, and repaired 1 literal.
    `

  group = "\tHealth int16 //padtrim:together guarded\n\tLock   int32 //padtrim:together guarded\n"
  with_module([("m/main.go", code)], "type,count\nmain.Player,1000\n", () => {
    expect run_command("--write m live.csv") == printed(expected)
    saved = read_file("m/main.go") else ""
    expect saved.contains(group)
    expect saved.contains("Player\{Online: true, Health: 1, Gold: 2, Lock: 3, Team: 4}")
    expect run_command("--write m live.csv") == printed("There's nothing to reorder.")
    expect read_file("m/main.go") == saved
  })
}

test "nothing is saved if the new source fails a check" with scenarios {
  with_module(game, game_counts, () => {
    write_file(
      "m/odd.go",
      `package game; import "unsafe"; func f(a [1]int) { _ = a[unsafe.Sizeof(Sword)-24] }`,
    )
    result = run_command("m live.csv --write")
    expect result.exit_code == 3 and result.stdout == ""
    expect result.stderr.starts_with(
      "padtrim: nothing was changed, because the module would no longer compile: odd.go:1:"
    )
    expect are_unchanged(game)
  })
}

test "two runs at once act as if one ran after the other" with scenarios {
  set_time_limit(120s)
  with_module(
    game,
    game_counts,
    () => check_concurrent("m live.csv --write", each("m live.csv --write", "m live.csv")),
  )
}

test "the target decides the sizes, and which files count" with scenarios {
  with_module(game, game_counts, () => {
    expect run_command("m live.csv --arch 386").stdout.contains("saves 20,200 of 72,800")

    write_file(
      "m/x_windows.go",
      "//go:build x\npackage game\ntype X struct\{ a bool; b int; c bool }",
    )
    expect not run_command("m live.csv --os windows").stdout.contains("game.X")
    expect run_command("m live.csv --os windows --tags y,x").stdout.contains("game.X")
  })
}

test "GOROOT needn't be set" with scenarios {
  with_module(game, game_counts, environment: ["HOME=home"], () => {
    expect run_command("m live.csv").stdout.starts_with(full_report)
  })
}

test "files that Go ignores are ignored" with scenarios {
  with_module(game, game_counts, () => {
    for path in ["m/.git/a.go", "m/_draft.go", "m/.#game.go"] { write_file(path, "not Go") }
    expect run_command("m live.csv").exit_code == 0
  })
}

test "a literal in a folder whose name begins with a dot keeps its values" with scenarios {
  with_module(game, game_counts, () => {
    write_file("m/.tools/loot.go", `package tools; import "game"; var _ = game.Item{true, 1, true}`)
    expect run_command("m live.csv").stdout.contains("isn't in this build (.tools/loot.go:1)")

    write_file("m/spawn/loot.go", `package spawn; import _ "game/.tools"`)
    expect run_command("m live.csv --write").exit_code == 0
    expect read_file("m/.tools/loot.go")?.contains("Cursed: true, Weight: 1, Worn: true") == true
  })
}

test "a misspelled marker stops --write" with scenarios {
  with_module(game, game_counts, () => {
    misspelled =
      types.replace("//padtrim:fixed", each("//padtrim fixed", "//Padtrim:fixed", "//padtrim:fixd"))
    write_file("m/game.go", misspelled)
    hint = "expected //padtrim:fixed above a type (not an interface or a func), "
      + "or one //padtrim:together NAME on a field"
    expect run_command("m live.csv --write") == refusal(1, "game.go:17:1: {hint}")
    expect read_file("m/game.go") == misspelled and read_file("m/spawn/spawn.go") == spawn
  })
}

test "bad input is refused with a reason" with scenarios {
  with_module(game, game_counts, () => {
    expect run_command("m/spawn live.csv") == refusal(2, "m/spawn/go.mod: no such file or folder")
    expect run_command("m gone.csv") == refusal(2, "gone.csv: no such file or folder")
    expect run_command("m live.csv --os linx")
      == refusal(1, `Go has no operating system named "linx"`)

    write_file("bad.csv", "type,count\ngame.Item,-1\n")
    expect run_command("m bad.csv") == refusal(1, "bad.csv: count: can't be negative, on line 2")

    write_file("m/bad.go", "package game\nvar x = y\n")
    expect run_command("m live.csv") == refusal(1, "bad.go:2:9: undefined: y")
  })
}

test "a literal in an array's length moves with its field" with scenarios {
  code = `
    package main

    type P struct{ X, Y int }

    type U struct {
      A [len([1]P{{1, 2}})]byte
      B [len([1]P{{3, 4}})]int64
      C byte
    }

    func main() {}
    `

  expected = `
    Rank  Struct   Live  Size  New size  Bytes saved  Declared at
       1  main.U  1,000    24        16        8,000  main.go:5

    Reordered  New order
    main.U     B, A, C

    Reordering 1 struct saves 8,000 of 24,000 live bytes.
    Rewrote 1 file, and repaired 0 literals.
    `

  with_module([("m/main.go", code)], "type,count\nmain.U,1000\n", () => {
    expect run_command("m live.csv --write") == printed(expected)
    expect read_file("m/main.go")
        ?.contains("\tB [len([1]P\{\{3, 4}})]int64\n\tA [len([1]P\{\{1, 2}})]byte\n\tC byte\n")
      == true
  })
}

test "a linked folder that has a literal, or that the module imports, is refused" with scenarios {
  (uses_world, importer) = each(
    (`package tool; import "m/world"; var _ = world.Item{1, 2, 3}`, `package main`),
    (`package tool`, `package main; import _ "m/tool"`),
  )

  item = `package world; type Item struct { A int8; B int64; C int8 }`
  files = [("m/world/w.go", item), ("m/main.go", importer), ("elsewhere/tool.go", uses_world)]
  with_module(files, "type,count\n", () => {
    file_details.make_symlink("../elsewhere", "m/tool")
    expect run_command("{each("--write ", "")}m live.csv")
      == refusal(2, "m/tool: it's a symbolic link, which isn't followed")
    expect are_unchanged(files)
  })
}
