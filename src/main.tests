// These tests run the real main, and Go's real type checker, on a simulated machine.
import server/scenarios { CommandResult, check_concurrent, read_file, run_command, write_file }

const types = `
  package game

  type Item struct {
    Cursed bool
    Weight float64
    Worn   bool
  }

  type Bag struct{ Items [4]Item }

  type Player struct {
    Alive bool
    Bag   Bag
    Level uint8
  }

  //padtrim:fixed
  type Packet struct{ Head Header }

  type Header struct {
    Kind  uint8
    Tick  uint32
    Flags uint8
  }

  var Sword = Item{true, 3.5, false}
  `

const spawn = `
  package spawn

  import "game"

  var Ann = game.Player{true, game.Bag{}, 7}
  `

const live = "type,count\ngame.Player,1000\ngame.Item,50\nstring,9\n"

fn with_game(scene: fn()) {
  files: List<(Str, [u8])> = [
    ("m/go.mod", "module game\n"),
    ("m/game.go", types),
    ("m/spawn/spawn.go", spawn),
    ("live.csv", live),
  ]

  scenarios.run(main, autostart: false, settings: ["HOME=home"], files: files, scene)
}

const full_report = `
  Rank  Struct        Live  Size  New size  Bytes saved  Declared at
     1  game.Item    4,050    24        16       32,400  game.go:3
     2  game.Player  1,000   112        72        8,000  game.go:11

  Reordered    New order
  game.Item    Weight, Cursed, Worn
  game.Player  Bag, Alive, Level

  Shrinks with its contents  Size  New size
  game.Bag                     96        64

  Left alone   Size  Could be  Why
  game.Header    12         8  stored in a struct that's marked as fixed (game.go:18)

  In the table, but not a struct of this module
  string

  Reordering 2 structs saves 40,400 of 113,200 live bytes.
  `

test "the report ranks the changes, and says what's left alone" with scenarios {
  with_game(() => {
    ending = "Nothing was saved. With --write, this rewrites 2 files and repairs 2 literals."
    expect run_command("m live.csv") == CommandResult { stdout: "{full_report}\n{ending}\n" }
    expect read_file("m/game.go") == types and read_file("m/spawn/spawn.go") == spawn
  })
}

const new_types = `
  package game

  type Item struct {
    Weight float64
    Cursed bool
    Worn   bool
  }

  type Bag struct{ Items [4]Item }

  type Player struct {
    Bag   Bag
    Alive bool
    Level uint8
  }

  //padtrim:fixed
  type Packet struct{ Head Header }

  type Header struct {
    Kind  uint8
    Tick  uint32
    Flags uint8
  }

  var Sword = Item{Cursed: true, Weight: 3.5, Worn: false}
  `

test "--write saves the new source, and leaves nothing for a second run" with scenarios {
  with_game(() => {
    ending = "Rewrote 2 files, and repaired 2 literals."
    expect run_command("m live.csv --write")
      == CommandResult { stdout: "{full_report}\n{ending}\n" }
    expect read_file("m/game.go") == new_types.replace("\n  ", "\n\t") + "\n"
    expect read_file("m/spawn/spawn.go")
      == spawn.replace("true, game.Bag\{}, 7", "Alive: true, Bag: game.Bag\{}, Level: 7") + "\n"
    expect run_command("m live.csv -w").stdout.ends_with("There's nothing to reorder.\n")
  })
}

test "nothing is saved if the new source fails a check" with scenarios {
  with_game(() => {
    write_file(
      "m/odd.go",
      `package game; import "unsafe"; func f(a [1]int) { _ = a[unsafe.Sizeof(Sword)-24] }`,
    )
    result = run_command("m live.csv --write")
    expect result.exit_code == 3 and result.stdout == ""
    expect result.stderr.starts_with(
      "padtrim: nothing was changed, because the module would no longer compile: odd.go:1:"
    )
    expect read_file("m/game.go") == types and read_file("m/spawn/spawn.go") == spawn
  })
}

test "two runs at once act as if one ran after the other" with scenarios {
  set_time_limit(120s)
  with_game(() => check_concurrent("m live.csv --write", each("m live.csv --write", "m live.csv")))
}

test "the target decides the sizes, and which files count" with scenarios {
  with_game(() => {
    expect run_command("m live.csv --arch 386").stdout.contains("saves 20,200 of 72,800")

    write_file(
      "m/x_windows.go",
      "//go:build x\npackage game\ntype X struct\{ a bool; b int; c bool }",
    )
    expect not run_command("m live.csv --os windows").stdout.contains("game.X")
    expect run_command("m live.csv --os windows --tags y,x").stdout.contains("game.X")
  })
}

test "files that Go ignores are ignored" with scenarios {
  with_game(() => {
    for path in ["m/.git/a.go", "m/_draft.go", "m/.#game.go"] { write_file(path, "not Go") }
    expect run_command("m live.csv").exit_code == 0
  })
}

test "a literal in a folder whose name begins with a dot keeps its values" with scenarios {
  with_game(() => {
    write_file("m/.tools/loot.go", `package tools; import "game"; var _ = game.Item{true, 1, true}`)
    expect run_command("m live.csv").stdout.contains("isn't in this build (.tools/loot.go:1)")

    write_file("m/spawn/loot.go", `package spawn; import _ "game/.tools"`)
    expect run_command("m live.csv --write").exit_code == 0
    expect read_file("m/.tools/loot.go")?.contains("Cursed: true, Weight: 1, Worn: true") == true
  })
}

fn refusal(exit_code: u8, message: Str) -> CommandResult {
  CommandResult { exit_code, stderr: "padtrim: {message}\n" }
}

test "a misspelled marker stops --write" with scenarios {
  with_game(() => {
    misspelled = types.replace("//padtrim:fixed", each("//padtrim fixed", "//Padtrim:fixed"))
    write_file("m/game.go", misspelled)
    hint = "expected //padtrim:fixed above a type (not an interface or a func), "
      + "or one //padtrim:together NAME on a field"
    expect run_command("m live.csv --write") == refusal(1, "game.go:17:1: {hint}")
    expect read_file("m/game.go") == misspelled and read_file("m/spawn/spawn.go") == spawn
  })
}

test "bad input is refused with a reason" with scenarios {
  with_game(() => {
    expect run_command("m/spawn live.csv") == refusal(2, "m/spawn/go.mod: no such file or folder")
    expect run_command("m gone.csv") == refusal(2, "gone.csv: no such file or folder")
    expect run_command("m live.csv --os linx")
      == refusal(1, `Go has no operating system named "linx"`)

    write_file("bad.csv", "type,count\ngame.Item,-1\n")
    expect run_command("m bad.csv") == refusal(1, "bad.csv: count: can't be negative, on line 2")

    write_file("m/bad.go", "package game\nvar x = y\n")
    expect run_command("m live.csv") == refusal(1, "bad.go:2:9: undefined: y")
  })
}
