// These tests run the real main, and Go's real type checker, on a simulated machine.
import file_details
import server/scenarios { CommandResult, check_concurrent, read_file, run_command, write_file }

const usual_settings: [Str] = ["HOME=home", "GOROOT=testdata/goroot"]

// Runs a scene with these files, and with `table_text` in live.csv. The module is in the folder m,
// and is named m unless the files have a go.mod of their own.
fn with_module(
  files: [(Str, Str)],
  table_text: Str,
  environment: [Str] = usual_settings,
  scene: fn(),
) {
  scenarios.run(main, autostart: false, settings: environment, () => {
    write_file("live.csv", table_text)
    write_file("m/go.mod", "module m\n\ngo 1.24\n")
    for (path, text) in files { write_file(path, text) }
    scene()
  })
}

// A run that succeeds, and prints these lines.
fn printed(lines: Str) -> CommandResult { CommandResult { stdout: "{lines}\n" } }

fn refusal(exit_code: u8, message: Str) -> CommandResult {
  CommandResult { exit_code, stderr: "padtrim: {message}\n" }
}

fn are_unchanged(files: [(Str, Str)]) -> Bool {
  files.all(((path, text)) => read_file(path) == text)
}

// Makes a file with a blank line between its parts, and a line for each import.
fn go_file(package_name: Str, imports: [Str], declarations: [Str]) -> Text {
  lines = imports.map(path => "\t\"{path}\"\n").join("")
  block = if imports.is_empty() { "" } else { "import (\n{lines})\n\n" }
  "package {package_name}\n\n{block}{declarations.join("\n\n")}"
}

// Item and Move could each go from 24 bytes to 16.
const item_type = `
  type Item struct {
    Cursed bool
    Weight int64
    Count  uint8
  }
  `

const move_type = `
  type Move struct {
    Kind uint8
    Tick int64
    Dir  uint8
  }
  `

const types = `
  package game

  type Item struct {
    Cursed bool
    Weight float64
    Worn   bool
  }

  type Bag struct{ Items [4]Item }

  type Player struct {
    Alive bool
    Bag   Bag
    Level uint8
  }

  //padtrim:fixed
  type Packet struct{ Head Header }

  type Header struct {
    Kind  uint8
    Tick  uint32
    Flags uint8
  }

  var Sword = Item{true, 3.5, false}
  `

const spawn = `
  package spawn

  import "game"

  var Ann = game.Player{true, game.Bag{}, 7}
  `

const game: [(Str, Str)] = [
  ("m/go.mod", "module game\n"),
  ("m/game.go", types),
  ("m/spawn/spawn.go", spawn),
]

const game_counts = "type,count\ngame.Player,1000\ngame.Item,50\nstring,9\n"

const full_report = `
  Rank  Struct        Live  Size  New size  Bytes saved  Declared at
     1  game.Item    4,050    24        16       32,400  game.go:3
     2  game.Player  1,000   112        72        8,000  game.go:11

  Reordered    New order
  game.Item    Weight, Cursed, Worn
  game.Player  Bag, Alive, Level

  Shrinks with its contents  Size  New size
  game.Bag                     96        64

  Left alone   Size  Could be  Why
  game.Header    12         8  stored in a struct that's marked as fixed (game.go:18)

  In the table, but not a struct of this module
  string

  Reordering 2 structs saves 40,400 of 113,200 live bytes.
  `

test "the report ranks the changes, and says what's left alone" with scenarios {
  with_module(game, game_counts, () => {
    ending = "Nothing was saved. With --write, this rewrites 2 files and repairs 2 literals."
    expect run_command("m live.csv") == printed("{full_report}\n{ending}")
    expect are_unchanged(game)
  })
}

const new_types = `
  package game

  type Item struct {
    Weight float64
    Cursed bool
    Worn   bool
  }

  type Bag struct{ Items [4]Item }

  type Player struct {
    Bag   Bag
    Alive bool
    Level uint8
  }

  //padtrim:fixed
  type Packet struct{ Head Header }

  type Header struct {
    Kind  uint8
    Tick  uint32
    Flags uint8
  }

  var Sword = Item{Cursed: true, Weight: 3.5, Worn: false}
  `

test "--write saves the new source, and leaves nothing for a second run" with scenarios {
  with_module(game, game_counts, () => {
    ending = "Rewrote 2 files, and repaired 2 literals."
    expect run_command("m live.csv --write") == printed("{full_report}\n{ending}")
    expect read_file("m/game.go") == new_types.replace("\n  ", "\n\t") + "\n"
    expect read_file("m/spawn/spawn.go")
      == spawn.replace("true, game.Bag\{}, 7", "Alive: true, Bag: game.Bag\{}, Level: 7") + "\n"
    expect run_command("m live.csv -w").stdout.ends_with("There's nothing to reorder.\n")
  })
}

test "nothing is saved if the new source fails a check" with scenarios {
  with_module(game, game_counts, () => {
    write_file(
      "m/odd.go",
      `package game; import "unsafe"; func f(a [1]int) { _ = a[unsafe.Sizeof(Sword)-24] }`,
    )
    result = run_command("m live.csv --write")
    expect result.exit_code == 3 and result.stdout == ""
    expect result.stderr.starts_with(
      "padtrim: nothing was changed, because the module would no longer compile: odd.go:1:"
    )
    expect are_unchanged(game)
  })
}

test "two runs at once act as if one ran after the other" with scenarios {
  set_time_limit(120s)
  with_module(
    game,
    game_counts,
    () => check_concurrent("m live.csv --write", each("m live.csv --write", "m live.csv")),
  )
}

test "the target decides the sizes, and which files count" with scenarios {
  with_module(game, game_counts, () => {
    expect run_command("m live.csv --arch 386").stdout.contains("saves 20,200 of 72,800")

    write_file(
      "m/x_windows.go",
      "//go:build x\npackage game\ntype X struct\{ a bool; b int; c bool }",
    )
    expect not run_command("m live.csv --os windows").stdout.contains("game.X")
    expect run_command("m live.csv --os windows --tags y,x").stdout.contains("game.X")
  })
}

test "GOROOT needn't be set" with scenarios {
  with_module(game, game_counts, environment: ["HOME=home"], () => {
    expect run_command("m live.csv").stdout.starts_with(full_report)
  })
}

test "files that Go ignores are ignored" with scenarios {
  with_module(game, game_counts, () => {
    for path in ["m/.git/a.go", "m/_draft.go", "m/.#game.go"] { write_file(path, "not Go") }
    expect run_command("m live.csv").exit_code == 0
  })
}

test "a literal in a folder whose name begins with a dot keeps its values" with scenarios {
  with_module(game, game_counts, () => {
    write_file("m/.tools/loot.go", `package tools; import "game"; var _ = game.Item{true, 1, true}`)
    expect run_command("m live.csv").stdout.contains("isn't in this build (.tools/loot.go:1)")

    write_file("m/spawn/loot.go", `package spawn; import _ "game/.tools"`)
    expect run_command("m live.csv --write").exit_code == 0
    expect read_file("m/.tools/loot.go")?.contains("Cursed: true, Weight: 1, Worn: true") == true
  })
}

test "a misspelled marker stops --write" with scenarios {
  with_module(game, game_counts, () => {
    misspelled = types.replace("//padtrim:fixed", each("//padtrim fixed", "//Padtrim:fixed"))
    write_file("m/game.go", misspelled)
    hint = "expected //padtrim:fixed above a type (not an interface or a func), "
      + "or one //padtrim:together NAME on a field"
    expect run_command("m live.csv --write") == refusal(1, "game.go:17:1: {hint}")
    expect read_file("m/game.go") == misspelled and read_file("m/spawn/spawn.go") == spawn
  })
}

test "bad input is refused with a reason" with scenarios {
  with_module(game, game_counts, () => {
    expect run_command("m/spawn live.csv") == refusal(2, "m/spawn/go.mod: no such file or folder")
    expect run_command("m gone.csv") == refusal(2, "gone.csv: no such file or folder")
    expect run_command("m live.csv --os linx")
      == refusal(1, `Go has no operating system named "linx"`)

    write_file("bad.csv", "type,count\ngame.Item,-1\n")
    expect run_command("m bad.csv") == refusal(1, "bad.csv: count: can't be negative, on line 2")

    write_file("m/bad.go", "package game\nvar x = y\n")
    expect run_command("m live.csv") == refusal(1, "bad.go:2:9: undefined: y")
  })
}

test "a message that's queued for an encoder keeps its layout" with scenarios {
  rest = `
    type Player struct {
      Online bool
      Name   string
      Team   uint8
    }

    var loot = Item{true, 5, 6}

    func main() {
      queue := make(chan any, 1)
      queue <- Move{1, 2, 3}
      binary.Write(os.Stdout, binary.BigEndian, <-queue)
      fmt.Println(loot.Weight, Player{Name: "ann"})
    }
    `

  code = go_file("main", ["encoding/binary", "fmt", "os"], [move_type, item_type, rest])

  expected = `
    Rank  Struct       Live  Size  New size  Bytes saved  Declared at
       1  main.Item     500    24        16        4,000  main.go:15
       2  main.Player   200    32        24        1,600  main.go:21

    Reordered    New order
    main.Item    Weight, Cursed, Count
    main.Player  Name, Online, Team

    Left alone  Size  Could be  Why
    main.Move     24        16  possibly encoded in the order of its fields (main.go:32)

    Reordering 2 structs saves 5,600 of 42,400 live bytes.
    Rewrote 1 file, and repaired 1 literal.
    `

  with_module(
    [("m/main.go", code)],
    "type,count\nmain.Move,1000\nmain.Item,500\nmain.Player,200\n",
    () => {
      expect run_command("m live.csv --write") == printed(expected)
      expect read_file("m/main.go")?.contains("Kind uint8\n\tTick int64\n\tDir  uint8") == true
    },
  )
}

test "a message that's sent through an interface's method keeps its contents" with scenarios {
  frame = `
    type Frame struct {
      Seq  int64
      Last Move
    }
    `

  rest = `
    type Sender interface{ Send(message any) }

    type conn int

    func (conn) Send(message any) { binary.Write(os.Stdout, binary.BigEndian, message) }

    func main() {
      var out Sender = conn(0)
      out.Send(&Frame{7, Move{1, 2, 3}})
    }
    `

  code = go_file("main", ["encoding/binary", "os"], [move_type, frame, item_type, rest])

  expected = `
    Rank  Struct     Live  Size  New size  Bytes saved  Declared at
       1  main.Item   500    24        16        4,000  main.go:19

    Reordered  New order
    main.Item  Weight, Cursed, Count

    Left alone  Size  Could be  Why
    main.Move     24        16  stored in a struct that's possibly encoded in the order of its fields (main.go:29)

    Reordering 1 struct saves 4,000 of 15,200 live bytes.
    Nothing was saved. With --write, this rewrites 1 file and repairs 0 literals.
    `

  with_module([("m/main.go", code)], "type,count\nmain.Frame,100\nmain.Item,500\n", () => {
    expect run_command("m live.csv") == printed(expected)
  })
}

test "a batch of messages pins whatever else could be in it" with scenarios {
  rest = `
    type Stats struct {
      Ready bool
      Kills int
      Team  uint8
    }

    func main() {
      var batch []any
      batch = append(batch, []Move{{1, 2, 3}})
      for _, message := range batch {
        binary.Write(os.Stdout, binary.BigEndian, message)
      }
      fmt.Println(Item{true, 5, 6}, Stats{true, 8, 9})
    }
    `

  code = go_file("main", ["encoding/binary", "fmt", "os"], [move_type, item_type, rest])

  expected = `
    Rank  Struct      Live  Size  New size  Bytes saved  Declared at
       1  main.Stats    30    24        16          240  main.go:21

    Reordered   New order
    main.Stats  Kills, Ready, Team

    Left alone  Size  Could be  Why
    main.Move     24        16  possibly encoded in the order of its fields (main.go:31)
    main.Item     24        16  possibly encoded in the order of its fields (main.go:31)

    Reordering 1 struct saves 240 of 12,720 live bytes.
    Nothing was saved. With --write, this rewrites 1 file and repairs 1 literal.
    `

  with_module([("m/main.go", code)], "type,count\nmain.Item,500\nmain.Stats,30\n", () => {
    expect run_command("m live.csv") == printed(expected)
  })
}

test "a message that can be traced pins nothing else" with scenarios {
  rest = `
    func send(message any) { binary.Write(os.Stdout, binary.BigEndian, message) }

    func main() {
      send(Move{1, 2, 3})
      fmt.Println(Item{true, 5, 6})
    }
    `

  code = go_file("main", ["encoding/binary", "fmt", "os"], [move_type, item_type, rest])

  expected = `
    Rank  Struct     Live  Size  New size  Bytes saved  Declared at
       1  main.Item   500    24        16        4,000  main.go:15

    Reordered  New order
    main.Item  Weight, Cursed, Count

    Left alone  Size  Could be  Why
    main.Move     24        16  encoded in the order of its fields (main.go:21)

    Reordering 1 struct saves 4,000 of 36,000 live bytes.
    Nothing was saved. With --write, this rewrites 1 file and repairs 1 literal.
    `

  with_module([("m/main.go", code)], "type,count\nmain.Move,1000\nmain.Item,500\n", () => {
    expect run_command("m live.csv") == printed(expected)
  })
}

test "any other reason is shown before the possibility of being encoded" with scenarios {
  code = `
    package main
    import "encoding/binary"
    type Deep struct{ a bool; n int64; b bool }
    type Middle struct{ c bool; deep Deep; d bool }
    type Wire struct{ middle Middle } //padtrim:fixed
    type Frame struct{ middle Middle }
    type Inner struct{ e bool; n int64; f bool }
    type Twin struct{ g bool; inner Inner; h bool }
    var _ struct{ g bool; inner Inner; h bool }
    var queue, _ = make(chan any), []any{Deep{}, Middle{}, Frame{}, Twin{}}
    func main() { binary.Append(nil, nil, <-queue) }
    `

  expected = `
    Left alone   Size  Could be  Why
    main.Deep      24        16  stored in a struct that's marked as fixed (main.go:5)
    main.Middle    40        32  stored in a struct that's marked as fixed (main.go:5)
    main.Inner     24        16  stored in a struct that's possibly encoded in the order of its fields (main.go:11)
    main.Twin      40        32  interchangeable with another struct (main.go:9)

    There's nothing to reorder.
    `

  with_module([("m/main.go", code)], "type,count\n", () => {
    expect run_command("m live.csv") == printed(expected)
  })
}

test "a struct that's passed as a dependency's unnamed struct doesn't block the rest"
    with scenarios {
  dependency = `
    package dep

    func Send(v struct {
      A uint8
      B int64
      C uint8
    }) uint8 {
      return v.C
    }
    `

  twin = `
    type T struct {
      A uint8
      B int64
      C uint8
    }
    `

  rest = `
    func main() {
      println(dep.Send(T{1, 2, 3}), Item{true, 5, 6}.Count)
    }
    `

  code = go_file("main", ["example.com/dep"], [twin, item_type, rest])

  expected = `
    Rank  Struct     Live  Size  New size  Bytes saved  Declared at
       1  main.Item   500    24        16        4,000  main.go:13

    Reordered  New order
    main.Item  Weight, Cursed, Count

    Left alone  Size  Could be  Why
    main.T        24        16  interchangeable with another struct (main.go:20)

    Reordering 1 struct saves 4,000 of 36,000 live bytes.
    Rewrote 1 file, and repaired 1 literal.
    `

  with_module(
    [
      ("m/go.mod", "module m\n\ngo 1.24\n\nrequire example.com/dep v1.0.0\n"),
      ("m/vendor/modules.txt", "# example.com/dep v1.0.0\n## explicit; go 1.24\nexample.com/dep\n"),
      ("m/vendor/example.com/dep/dep.go", dependency),
      ("m/main.go", code),
    ],
    "type,count\nmain.T,1000\nmain.Item,500\n",
    () => {
      expect run_command("m live.csv --write") == printed(expected)
    },
  )
}

test "a literal in an array's length moves with its field" with scenarios {
  code = `
    package main

    type P struct{ X, Y int }

    type U struct {
      A [len([1]P{{1, 2}})]byte
      B [len([1]P{{3, 4}})]int64
      C byte
    }

    func main() {}
    `

  expected = `
    Rank  Struct   Live  Size  New size  Bytes saved  Declared at
       1  main.U  1,000    24        16        8,000  main.go:5

    Reordered  New order
    main.U     B, A, C

    Reordering 1 struct saves 8,000 of 24,000 live bytes.
    Rewrote 1 file, and repaired 0 literals.
    `

  with_module([("m/main.go", code)], "type,count\nmain.U,1000\n", () => {
    expect run_command("m live.csv --write") == printed(expected)
    expect read_file("m/main.go")
        ?.contains("\tB [len([1]P\{\{3, 4}})]int64\n\tA [len([1]P\{\{1, 2}})]byte\n\tC byte\n")
      == true
  })
}

test "a row for a generic struct counts toward what it stores" with scenarios {
  rest = `
    type Slot[X any] struct {
      Value X
      Epoch int64
    }

    var slots []Slot[Item]

    var ids []Slot[int64]

    func main() {}
    `

  code = go_file("main", [], [move_type, item_type, rest])

  expected = `
    Rank  Struct          Live  Size  New size  Bytes saved  Declared at
       1  main.Item  1,000,500    24        16    8,004,000  main.go:9
       2  main.Move     10,000    24        16       80,000  main.go:3

    Reordered  New order
    main.Item  Weight, Cursed, Count
    main.Move  Tick, Kind, Dir

    Shrinks with its contents  Size  New size
    main.Slot[main.Item]         32        24

    Reordering 2 structs saves 8,084,000 of 32,253,600 live bytes.
    Nothing was saved. With --write, this rewrites 1 file and repairs 0 literals.
    `

  with_module(
    [("m/main.go", code)],
    "type,count\nmain.Slot[main.Item],1000000\nmain.Item,500\nmain.Move,10000\nmain.Slot[int64],100\n",
    () => { expect run_command("m live.csv") == printed(expected) },
  )
}

test "so does one for an instance that only generic code makes" with scenarios {
  rest = `
    type Entry[K, V any] struct {
      Key    K
      Values [2]V
    }

    type Cache[K, V any] struct{ rows []any }

    func (c *Cache[K, V]) Grow() { c.rows = append(c.rows, new(Entry[K, V])) }
    `

  library = go_file("w", [], [item_type, rest])

  code = `
    package main

    import (
      "m/w"
    )

    func main() {
      var cache w.Cache[int32, w.Item]
      cache.Grow()
    }
    `

  expected = `
    Rank  Struct   Live  Size  New size  Bytes saved  Declared at
       1  w.Item  3,000    24        16       24,000  w/w.go:3

    Reordered  New order
    w.Item     Weight, Cursed, Count

    Shrinks with its contents  Size  New size
    w.Entry[int32,m/w.Item]      56        40

    In the table, but not a struct of this module
    w.Entry[int32,m/w.Gone]

    Reordering 1 struct saves 24,000 of 84,000 live bytes.
    Nothing was saved. With --write, this rewrites 1 file and repairs 0 literals.
    `

  with_module(
    [("m/w/w.go", library), ("m/main.go", code)],
    "type,count\n\"w.Entry[int32,m/w.Item]\",1000\n\"m/w.Entry[int32,m/w.Item]\",500\n\"w.Entry[int32,m/w.Gone]\",7\n",
    () => { expect run_command("m live.csv") == printed(expected) },
  )
}

test "a fixed generic struct keeps its contents in an instance that only the table has"
    with scenarios {
  code = `
    package w
    type Item struct{ a bool; n int64; b bool }
    type Slot[T any] struct{ v T }
    type Packet[T any] struct{ body T } //padtrim:fixed
    `

  expected = `
    Left alone  Size  Could be  Why
    w.Item        24        16  marked as fixed (w.go:4)

    There's nothing to reorder.
    `

  row = each("w.Packet[m.Item]", "w.Slot[m.Packet[m.Item]]", "w.Packet[m.Slot[m.Item]]")
  with_module([("m/w.go", code)], "type,count\n{row},5\n", () => {
    expect run_command("m live.csv") == printed(expected)
  })
}

// It could go from 48 bytes to 40, which are in one size class.
const player_type = `
  type Player struct {
    Online bool
    Stats  [4]int64
    Away   bool
  }
  `

test "--heap ranks the changes by what the allocator gets back" with scenarios {
  rest = `
    type Mob struct {
      Alive bool
      Pos   [3]int64
      Boss  bool
    }

    type Spark struct {
      Kind  int8
      Owner int32
      Age   int8
    }

    func main() {}
    `

  code = go_file("main", [], [player_type, rest])

  expected = `
    Rank  Struct            Live  Size  New size  Bytes saved  Declared at
       1  main.Mob       600,000    40        32    9,600,000  main.go:9
       2  main.Spark       1,001    12         8        8,000  main.go:15
       3  main.Player  1,000,000    48        40            0  main.go:3

    Reordered    New order
    main.Mob     Pos, Alive, Boss
    main.Spark   Owner, Kind, Age
    main.Player  Stats, Online, Away

    Reordering 3 structs saves 9,608,000 of 76,816,016 heap bytes.
    Nothing was saved. With --write, this rewrites 1 file and repairs 0 literals.
    `

  with_module(
    [("m/main.go", code)],
    "type,count\nmain.Player,1000000\nmain.Mob,600000\nmain.Spark,1001\n",
    () => { expect run_command("--heap m live.csv") == printed(expected) },
  )
}

test "--heap costs each row by itself, in batches" with scenarios {
  rest = `
    type Slot[T any] struct {
      Value T
      Gen   int64
    }

    var slot Slot[Player]

    func main() {}
    `

  code = go_file("main", [], [player_type, rest])

  expected = `
    Rank  Struct        Live  Size  New size  Bytes saved  Declared at
       1  main.Player  2,265    48        40       18,768  main.go:3

    Reordered    New order
    main.Player  Stats, Online, Away

    Shrinks with its contents  Size  New size
    main.Slot[main.Player]       56        48

    Reordering 1 struct saves 18,768 of 113,696 heap bytes.
    Nothing was saved. With --write, this rewrites 1 file and repairs 0 literals.
    `

  with_module(
    [("m/main.go", code)],
    "type,count,batch\nmain.Player,250,100\nmain.Player,10,\nmain.Player,2000,1000\nmain.Slot[main.Player],5,1\n",
    () => { expect run_command("--heap m live.csv") == printed(expected) },
  )
}

test "--heap allows for the header of a large object with pointers" with scenarios {
  code = `
    package main

    type Tag struct {
      Text string
    }

    type Chunk struct {
      Dirty bool
      Cells [71]int64
      Solid bool
    }

    type Zone struct {
      Open  bool
      Cells [69]int64
      Name  Tag
      Safe  bool
    }

    type Room struct {
      Lit    bool
      Doors  [63]*Room
      Locked bool
    }

    func main() {}
    `

  expected = `
    Rank  Struct       Live  Size  New size  Bytes saved  Declared at
       1  main.Room   2,000   520       512      128,000  main.go:20
       2  main.Chunk  1,000   584       576       64,000  main.go:7
       3  main.Zone   3,000   584       576            0  main.go:13

    Reordered   New order
    main.Room   Doors, Lit, Locked
    main.Chunk  Cells, Dirty, Solid
    main.Zone   Cells, Name, Open, Safe

    Reordering 3 structs saves 192,000 of 3,712,000 heap bytes.
    Nothing was saved. With --write, this rewrites 1 file and repairs 0 literals.
    `

  with_module(
    [("m/main.go", code)],
    "type,count\nmain.Chunk,1000\nmain.Zone,3000\nmain.Room,2000\n",
    () => { expect run_command("--heap m live.csv") == printed(expected) },
  )
}

test "a batch of 0 stops --heap, and is ignored without it" with scenarios {
  code = go_file("main", [], [item_type, `func main() {}`])

  with_module([("m/main.go", code)], "type,count,batch\nmain.Item,10,0\n", () => {
    expect run_command("--heap --write m live.csv")
      == refusal(1, "live.csv: batch: has to be at least 1, on line 2")
    expect read_file("m/main.go") == code
    expect run_command("m live.csv").stdout.contains("saves 80 of 240 live bytes.")
  })
}

test "--min-saving rewrites only what pays, and a later run can do the rest" with scenarios {
  item = go_file("main", [], [item_type, `var sword = Item{false, 2, 1}`])

  code = `
    package main

    type Chest struct {
      Open    bool
      Loot    Item
      Trapped bool
    }

    //padtrim:fixed
    type Header struct {
      Kind  uint8
      Tick  int64
      Flags uint8
    }

    var chest = Chest{true, sword, false}

    func main() {}
    `

  expected = `
    Rank  Struct      Live  Size  New size  Bytes saved  Declared at
       1  main.Item  1,000    24        16        8,000  item.go:3

    Reordered  New order
    main.Item  Weight, Cursed, Count

    Shrinks with its contents  Size  New size
    main.Chest                   40        32

    Left alone   Size  Could be  Why
    main.Chest     32        24  under the minimum saving (main.go:3)
    main.Header    24        16  marked as fixed (main.go:10)

    Reordering 1 struct saves 8,000 of 39,984 live bytes.
    Rewrote 1 file, and repaired 1 literal.
    `

  the_rest = `
    Rank  Struct      Live  Size  New size  Bytes saved  Declared at
       1  main.Chest   999    32        24        7,992  main.go:3

    Reordered   New order
    main.Chest  Loot, Open, Trapped

    Left alone   Size  Could be  Why
    main.Header    24        16  marked as fixed (main.go:10)

    Reordering 1 struct saves 7,992 of 31,984 live bytes.
    Nothing was saved. With --write, this rewrites 1 file and repairs 1 literal.
    `

  with_module(
    [("m/item.go", item), ("m/main.go", code)],
    "type,count\nmain.Item,1\nmain.Chest,999\n",
    () => {
      expect run_command("--write --min-saving 8000 m live.csv") == printed(expected)
      expect read_file("m/item.go")?.contains("Item\{Cursed: false, Weight: 2, Count: 1}") == true
      expect read_file("m/main.go") == code
      expect run_command("--min-saving 0 m live.csv") == printed(the_rest)
      expect read_file("m/main.go") == code
    },
  )
}

test "a change with no credit stays if its holder needs it" with scenarios {
  code = `
    package main

    type Stat struct {
      Buffed bool
      Value  int64
      Capped bool
    }

    type Mob struct {
      Alive  bool
      Health Stat
      Path   [5]int64
      Boss   bool
    }

    type Pos struct {
      Set bool
      At  int64
      Old bool
    }

    type Vel struct {
      Up    bool
      Speed int64
      Slow  bool
    }

    type Shot struct {
      P  Pos
      V  Vel
      ID int64
    }

    func main() {}
    `

  expected = `
    Rank  Struct      Live  Size  New size  Bytes saved  Declared at
       1  main.Mob   1,000    80        64       16,000  main.go:9
       2  main.Pos     500    24        16        8,000  main.go:16
       3  main.Stat  1,000    24        16            0  main.go:3

    Reordered  New order
    main.Mob   Health, Path, Alive, Boss
    main.Pos   At, Set, Old
    main.Stat  Value, Buffed, Capped

    Shrinks with its contents  Size  New size
    main.Shot                    56        48

    Left alone  Size  Could be  Why
    main.Vel      24        16  under the minimum saving (main.go:22)

    Reordering 3 structs saves 24,000 of 112,000 heap bytes.
    Nothing was saved. With --write, this rewrites 1 file and repairs 0 literals.
    `

  with_module([("m/main.go", code)], "type,count\nmain.Mob,1000\nmain.Shot,500\n", () => {
    expect run_command("--heap --min-saving 1 m live.csv") == printed(expected)
  })
}

test "a holder may need reordering once what it stores is dropped" with scenarios {
  code = `
    package main

    type Aim struct {
      Yaw   int8
      Range int32
      Pitch int8
    }

    type Turret struct {
      Aim  Aim
      ID   int64
      Ammo int32
    }

    func main() {}
    `

  expected = `
    Rank  Struct        Live  Size  New size  Bytes saved  Declared at
       1  main.Turret  1,000    32        24        8,000  main.go:9

    Reordered    New order
    main.Turret  ID, Aim, Ammo

    Left alone  Size  Could be  Why
    main.Aim      12         8  under the minimum saving (main.go:3)

    Reordering 1 struct saves 8,000 of 32,120 live bytes.
    Nothing was saved. With --write, this rewrites 1 file and repairs 0 literals.
    `

  with_module([("m/main.go", code)], "type,count\nmain.Aim,10\nmain.Turret,1000\n", () => {
    expect run_command("--min-saving 100 m live.csv") == printed(expected)
  })
}

test "a minimum saving that isn't a whole number is refused" with scenarios {
  with_module(game, game_counts, () => {
    result = run_command("m live.csv --write --min-saving {each("-1", "1.5", "8K", "")}")
    expect result.exit_code == 2 and result.stdout == "" and result.stderr.contains("--min-saving")
    expect read_file("m/game.go") == types
  })
}

test "nothing is written if no change pays" with scenarios {
  with_module(game, game_counts, () => {
    result = run_command("m live.csv --write --min-saving 99999999999999999999")
    expect result.exit_code == 0 and result.stdout.ends_with("There's nothing to reorder.\n")
    expect result.stdout.count("under the minimum saving") == 2
    expect are_unchanged(game)
  })
}

// A file that declares one struct, which could go from 24 bytes to 16.
fn loose_file(package_name: Str, name: Str, mark: Str = "") -> Text {
  "package {package_name}\n\n{mark}type {name} struct \{\n\tA bool\n\tB int64\n\tC bool\n}\n"
}

const world_file = loose_file("world", "Item")
const phys_file = loose_file("phys", "Body")

const uses_both = `
  package main

  import (
    "m/third_party/phys"
    "m/world"
  )

  var item = world.Item{true, 7, false}
  var body = phys.Body{false, 9, true}

  func main() {}
  `

const third_party: [(Str, Str)] = [
  ("m/world/world.go", world_file),
  ("m/third_party/phys/phys.go", phys_file),
  ("m/main.go", uses_both),
]

const third_party_counts = "type,count\nworld.Item,1000\nphys.Body,5000\n"

test "an excluded struct is left alone, and its objects stay in the total" with scenarios {
  expected = `
    Rank  Struct       Live  Size  New size  Bytes saved  Declared at
       1  world.Item  1,000    24        16        8,000  world/world.go:3

    Reordered   New order
    world.Item  B, A, C

    Left alone  Size  Could be  Why
    phys.Body     24        16  in an excluded folder (third_party/phys/phys.go:3)

    Reordering 1 struct saves 8,000 of 144,000 live bytes.
    Nothing was saved. With --write, this rewrites 2 files and repairs 1 literal.
    `

  with_module(third_party, third_party_counts, () => {
    expect run_command("--exclude third_party m live.csv") == printed(expected)
  })
}

test "--write keeps out of an excluded folder, but not one whose name begins the same"
    with scenarios {
  expected = `
    Rank  Struct   Live  Size  New size  Bytes saved  Declared at
       1  party.C    30    24        16          240  third_party/c.go:3

    Reordered  New order
    party.C    B, A, C

    Left alone  Size  Could be  Why
    third.A       24        16  in an excluded folder (third/a.go:3)
    deep.B        24        16  in an excluded folder (third/deep/b.go:3)

    Reordering 1 struct saves 240 of 1,440 live bytes.
    Rewrote 1 file, and repaired 0 literals.
    `

  (a, b, c) = (loose_file("third", "A"), loose_file("deep", "B"), loose_file("party", "C"))
  files: List<(Str, Str)> = [
    ("m/third/a.go", a),
    ("m/third/deep/b.go", b),
    ("m/third_party/c.go", c),
  ]
  with_module(files, "type,count\nthird.A,10\ndeep.B,20\nparty.C,30\n", () => {
    expect run_command("--write --exclude ./third/ m live.csv") == printed(expected)
    expect read_file("m/third/a.go") == a and read_file("m/third/deep/b.go") == b
    expect read_file("m/third_party/c.go") == c.replace("A bool\n\tB int64", "B int64\n\tA bool")
  })
}

test "an excluded struct shrinks with its contents, and its holder sees that size" with scenarios {
  shop = `
    package shop

    import "m/base"

    type Bag struct {
      Open  bool
      Items [2]base.Item
      Full  bool
    }
    `

  world = `
    package world

    import "m/shop"

    type Hero struct {
      Up   bool
      Bag  shop.Bag
      Away bool
    }
    `

  expected = `
    Rank  Struct      Live  Size  New size  Bytes saved  Declared at
       1  base.Item    220    24        16        1,760  base/base.go:3
       2  world.Hero    10    80        56           80  world/world.go:5

    Reordered   New order
    base.Item   B, A, C
    world.Hero  Bag, Up, Away

    Shrinks with its contents  Size  New size
    shop.Bag                     64        48

    Left alone  Size  Could be  Why
    shop.Bag      48        40  in an excluded folder (shop/shop.go:5)

    Reordering 2 structs saves 1,840 of 7,200 live bytes.
    Nothing was saved. With --write, this rewrites 2 files and repairs 0 literals.
    `

  base = loose_file("base", "Item")
  files: List<(Str, Str)> = [
    ("m/base/base.go", base),
    ("m/shop/shop.go", shop),
    ("m/world/world.go", world),
  ]
  with_module(files, "type,count\nshop.Bag,100\nworld.Hero,10\n", () => {
    expect run_command("--exclude shop m live.csv") == printed(expected)
  })
}

test "an excluded folder is shown after a mark, and before the minimum saving" with scenarios {
  expected = `
    Rank  Struct  Live  Size  New size  Bytes saved  Declared at
       1  d.Many   500    24        16        4,000  d/d.go:3

    Reordered  New order
    d.Many     B, A, C

    Left alone  Size  Could be  Why
    a.Wire        24        16  marked as fixed (a/a.go:4)
    b.Rare        24        16  in an excluded folder (b/b.go:3)
    c.Few         24        16  under the minimum saving (c/c.go:3)

    Reordering 1 struct saves 4,000 of 36,072 heap bytes.
    Nothing was saved. With --write, this rewrites 1 file and repairs 0 literals.
    `

  with_module([], "type,count\na.Wire,1000\nb.Rare,1\nc.Few,2\nd.Many,500\n", () => {
    write_file("m/a/a.go", loose_file("a", "Wire", "//padtrim:fixed\n"))
    write_file("m/b/b.go", loose_file("b", "Rare"))
    write_file("m/c/c.go", loose_file("c", "Few"))
    write_file("m/d/d.go", loose_file("d", "Many"))
    expect run_command("--heap --min-saving 100 --exclude a --exclude b m live.csv")
      == printed(expected)
  })
}

test "a dot excludes the whole module" with scenarios {
  expected = `
    Left alone  Size  Could be  Why
    phys.Body     24        16  in an excluded folder (third_party/phys/phys.go:3)
    world.Item    24        16  in an excluded folder (world/world.go:3)

    There's nothing to reorder.
    `

  files: List<(Str, Str)> = [
    ("m/world/world.go", world_file),
    ("m/third_party/phys/phys.go", phys_file),
  ]
  with_module(files, third_party_counts, () => {
    expect run_command("--write --exclude . m live.csv") == printed(expected)
    expect are_unchanged(files)
  })
}

test "a bad folder is named, and nothing is saved" with scenarios {
  (folder, problem) = each(
    ("thirdparty", "it isn't a folder with any of the module's source files"),
    ("docs", "it isn't a folder with any of the module's source files"),
    ("world/../third_party", "it can't have a .. part"),
    ("/m/world", "it has to be a path from the module's root"),
    ("", "it's empty"),
  )

  with_module(third_party, third_party_counts, () => {
    write_file("m/docs/notes.txt", "")
    expect run_command("{each("--write ", "")}--exclude '{folder}' m live.csv")
      == refusal(2, "--exclude \"{folder}\": {problem}")
    expect read_file("m/world/world.go") == world_file
    expect read_file("m/main.go") == uses_both
  })
}

test "a struct that an excluded file builds by position waits until that names its fields"
    with scenarios {
  expected = `
    Left alone  Size  Could be  Why
    phys.Body     24        16  in an excluded folder (third_party/phys/phys.go:3)
    world.Item    24        16  built by position in an excluded folder (third_party/a_test.go:3)

    There's nothing to reorder.
    `

  by_position =
    "package a\nimport \"m/world\"\nvar _=world.Item\{true,1,false}\nvar _=world.Item\{true,2,true}"
  by_name = `package a; import "m/world"; var _=world.Item{A:true,B:1}`
  with_module(third_party, third_party_counts, () => {
    write_file("m/third_party/a_test.go", by_position)
    expect run_command("-w --exclude third_party m live.csv") == printed(expected)
    expect read_file("m/third_party/a_test.go") == by_position
    expect read_file("m/world/world.go") == world_file

    write_file("m/third_party/a_test.go", by_name)
    expect run_command("-w --exclude third_party m live.csv").stdout
      .ends_with("Rewrote 2 files, and repaired 1 literal.\n")
    expect read_file("m/third_party/a_test.go") == by_name
  })
}

test "--help describes --exclude" with scenarios {
  with_module(game, game_counts, () => {
    expect run_command("--help").stdout.contains("--exclude FOLDER    edit nothing in or below")
  })
}

test "a change isn't worth what it would save with an excluded holder reordered" with scenarios {
  // Mob goes from 80 heap bytes to 64 only if both structs are reordered.
  mob = `package mob; import "m/base"; type Mob struct { a bool; x base.Stat; p [5]int64; c bool }`
  with_module([("m/mob/mob.go", mob)], "type,count\nmob.Mob,1000\n", () => {
    write_file("m/base/base.go", loose_file("base", "Stat"))
    command = "--heap --min-saving 1 m live.csv"
    expect run_command(command).stdout.contains("saves 16,000 of 80,000 heap bytes")

    expected = `
      Left alone  Size  Could be  Why
      base.Stat     24        16  under the minimum saving (base/base.go:3)
      mob.Mob       80        72  in an excluded folder (mob/mob.go:1)

      There's nothing to reorder.
      `

    expect run_command("{command} --exclude mob") == printed(expected)
  })
}

// Of `files` and item.go, only item.go may change. There are 500 of the struct `kept`.
fn expect_only_item_rewritten(files: [(Str, Str)], kept: Str, left_alone: Str, live_bytes: Str) {
  changes = `
    Rank  Struct      Live  Size  New size  Bytes saved  Declared at
       1  main.Item  1,000    24        16        8,000  item.go:3

    Reordered  New order
    main.Item  B, A, C
    `

  total = "Reordering 1 struct saves 8,000 of {live_bytes} live bytes."
  report = "{changes}\n\n{left_alone}\n\n{total}\n"
  with_module(files, "type,count\nmain.Item,1000\n{kept},500\n", () => {
    write_file("m/item.go", loose_file("main", "Item") + "\nvar item = Item\{true, 7, false}")
    preview = "Nothing was saved. With --write, this rewrites 1 file and repairs 1 literal."
    expect run_command("m live.csv") == printed("{report}{preview}")
    expect run_command("--write m live.csv")
      == printed("{report}Rewrote 1 file, and repaired 1 literal.")
    expect are_unchanged(files)
    expect read_file("m/item.go")?.contains("Item\{A: true, B: 7, C: false}") == true
  })
}

fn expect_header_kept(files: [(Str, Str)], why: Str) {
  left_alone = "Left alone   Size  Could be  Why\nmain.Header    12         8  {why}"
  expect_only_item_rewritten(files, "main.Header", left_alone, "30,000")
}

const header_type = `
  type Header struct {
    Kind uint8
    Seq  uint32
    Flag uint8
  }
  `

const records_header = `func main() { record(Header{Kind: 1, Seq: 2, Flag: 3}) }`
const without_replay = "//go:build !replay\n\npackage main\n\nfunc record(h Header) \{}\n"

test "a struct keeps its bytes if a package that's wholly outside the build encodes it"
    with scenarios {
  with_replay = `
    //go:build replay

    package main

    import "m/wire"

    func record(h Header) { wire.Put(h) }
    `

  wire = `
    //go:build replay

    package wire

    import (
      "bytes"
      "encoding/binary"
      "fmt"
    )

    func Put(v any) {
      var b bytes.Buffer
      binary.Write(&b, binary.BigEndian, v)
      fmt.Printf("%x\n", b.Bytes())
    }
    `

  expect_header_kept(
    [
      ("m/main.go", go_file("main", [], [header_type, records_header])),
      ("m/off.go", without_replay),
      ("m/on.go", with_replay),
      ("m/wire/wire.go", wire),
    ],
    "possibly encoded in the order of its fields (wire/wire.go:13)",
  )
}

const fixed_packet = `
  //padtrim:fixed
  type Packet[T any] struct{ Body T }

  func wrap[T any](v T) Packet[T] { return Packet[T]{Body: v} }
  `

test "a fixed generic struct keeps its contents in an instance that only a tag's build makes"
    with scenarios {
  with_replay = `
    //go:build replay

    package main

    import "fmt"

    func record(h Header) { fmt.Println(wrap(h)) }
    `

  expect_header_kept(
    [
      ("m/main.go", go_file("main", [], [fixed_packet, header_type, records_header])),
      ("m/off.go", without_replay),
      ("m/on.go", with_replay),
    ],
    "marked as fixed (main.go:4)",
  )
}

test "and in one that another target makes, without ever naming the contents" with scenarios {
  rest = `
    func latest() Header { return Header{Kind: 1, Seq: 2, Flag: 3} }

    func main() {}
    `

  for_windows = `
    package main

    import "fmt"

    func init() { fmt.Println(wrap(latest())) }
    `

  expect_header_kept(
    [
      ("m/main.go", go_file("main", [], [fixed_packet, header_type, rest])),
      ("m/trace_windows.go", for_windows),
    ],
    "marked as fixed (main.go:4)",
  )
}

const keys_from_c = `
  package main

  // enum { KEY_W = 87, KEY_S = 83 };
  import "C"

  const KeyW, KeyS = C.KEY_W, C.KEY_S
  `

test "a literal keeps its values if its key in a map is a constant from C" with scenarios {
  code = `
    package main

    import "fmt"

    type Move struct {
      DX    int8
      Speed int64
      DY    int8
    }

    var moves = map[int]Move{KeyW: {1, 2, 3}, KeyS: {4, 5, 6}}

    func main() {
      m := moves[KeyW]
      fmt.Println(m.DX, m.Speed, m.DY)
    }
    `

  left_alone = `
    Left alone  Size  Could be  Why
    main.Move     24        16  named in a file that uses C or isn't in this build (main.go:11)
    `

  files = [("m/keys.go", keys_from_c), ("m/main.go", code)]
  expect_only_item_rewritten(files, "main.Move", left_alone, "36,000")
}

test "a struct keeps its bytes if a variable from C is cast to it" with scenarios {
  from_c = `
    package main

    // static struct { char kind; int seq; char flag; } shared = {1, 2, 3};
    // void *region(void) { return &shared; }
    import "C"

    var region = C.region()
    `

  rest = `
    func main() {
      h := (*Header)(unsafe.Pointer(region))
      fmt.Println(h.Kind, h.Seq, h.Flag)
    }
    `

  code = go_file("main", ["fmt", "unsafe"], [header_type, rest])

  expect_header_kept(
    [("m/c.go", from_c), ("m/main.go", code)],
    "named in a file that uses C or isn't in this build (main.go:15)",
  )
}

test "and if it's encoded by a handler whose key in a map is from C" with scenarios {
  rest = `
    var b bytes.Buffer
    var order = binary.BigEndian
    var send = map[int]func(Header){KeyW: func(h Header) { binary.Write(&b, order, h) }}

    func main() {
      h := Header{Kind: 1, Seq: 2, Flag: 3}
      for _, f := range send {
        f(h)
      }
      fmt.Printf("%x\n", b.Bytes())
    }
    `

  code = go_file("main", ["bytes", "encoding/binary", "fmt"], [header_type, rest])

  expect_header_kept(
    [("m/keys.go", keys_from_c), ("m/main.go", code)],
    "named in a file that uses C or isn't in this build (main.go:17)",
  )
}

test "a linked folder that has a literal, or that the module imports, is refused" with scenarios {
  (uses_world, importer) = each(
    (`package tool; import "m/world"; var _ = world.Item{1, 2, 3}`, `package main`),
    (`package tool`, `package main; import _ "m/tool"`),
  )

  item = `package world; type Item struct { A int8; B int64; C int8 }`
  files = [("m/world/w.go", item), ("m/main.go", importer), ("elsewhere/tool.go", uses_world)]
  with_module(files, "type,count\n", () => {
    file_details.make_symlink("../elsewhere", "m/tool")
    expect run_command("{each("--write ", "")}m live.csv")
      == refusal(2, "m/tool: it's a symbolic link, which isn't followed")
    expect are_unchanged(files)
  })
}
