// The command with --heap.
import server/scenarios { read_file, run_command }
import ./main { go_file, item_type, printed, refusal, with_module }

// It could go from 48 bytes to 40, which are in one size class.
const player_type = `
  type Player struct {
    Online bool
    Stats  [4]int64
    Away   bool
  }
  `

test "--heap ranks the changes by what the allocator gets back" with scenarios {
  rest = `
    type Mob struct {
      Alive bool
      Pos   [3]int64
      Boss  bool
    }

    type Spark struct {
      Kind  int8
      Owner int32
      Age   int8
    }

    func main() {}
    `

  code = go_file("main", [], [player_type, rest])

  expected = `
    Rank  Struct            Live  Size  New size  Bytes saved  Declared at
       1  main.Mob       600,000    40        32    9,600,000  main.go:9
       2  main.Spark       1,001    12         8        8,000  main.go:15
       3  main.Player  1,000,000    48        40            0  main.go:3

    Reordered    New order
    main.Mob     Pos, Alive, Boss
    main.Spark   Owner, Kind, Age
    main.Player  Stats, Online, Away

    Reordering 3 structs saves 9,608,000 of 76,816,016 heap bytes.
    Nothing was saved. With --write, this rewrites 1 file and repairs 0 literals.
    `

  with_module(
    [("m/main.go", code)],
    "type,count\nmain.Player,1000000\nmain.Mob,600000\nmain.Spark,1001\n",
    () => { expect run_command("--heap m live.csv") == printed(expected) },
  )
}

test "--heap costs each row by itself, in batches" with scenarios {
  rest = `
    type Slot[T any] struct {
      Value T
      Gen   int64
    }

    var slot Slot[Player]

    func main() {}
    `

  code = go_file("main", [], [player_type, rest])

  expected = `
    Rank  Struct        Live  Size  New size  Bytes saved  Declared at
       1  main.Player  2,265    48        40       18,768  main.go:3

    Reordered    New order
    main.Player  Stats, Online, Away

    Shrinks with its contents  Size  New size
    main.Slot[main.Player]       56        48

    Reordering 1 struct saves 18,768 of 113,696 heap bytes.
    Nothing was saved. With --write, this rewrites 1 file and repairs 0 literals.
    `

  with_module(
    [("m/main.go", code)],
    "type,count,batch\nmain.Player,250,100\nmain.Player,10,\nmain.Player,2000,1000\nmain.Slot[main.Player],5,1\n",
    () => { expect run_command("--heap m live.csv") == printed(expected) },
  )
}

test "--heap allows for the header of a large object with pointers" with scenarios {
  code = `
    package main

    type Tag struct {
      Text string
    }

    type Chunk struct {
      Dirty bool
      Cells [71]int64
      Solid bool
    }

    type Zone struct {
      Open  bool
      Cells [69]int64
      Name  Tag
      Safe  bool
    }

    type Room struct {
      Lit    bool
      Doors  [63]*Room
      Locked bool
    }

    func main() {}
    `

  expected = `
    Rank  Struct       Live  Size  New size  Bytes saved  Declared at
       1  main.Room   2,000   520       512      128,000  main.go:20
       2  main.Chunk  1,000   584       576       64,000  main.go:7
       3  main.Zone   3,000   584       576            0  main.go:13

    Reordered   New order
    main.Room   Doors, Lit, Locked
    main.Chunk  Cells, Dirty, Solid
    main.Zone   Cells, Name, Open, Safe

    Reordering 3 structs saves 192,000 of 3,712,000 heap bytes.
    Nothing was saved. With --write, this rewrites 1 file and repairs 0 literals.
    `

  with_module(
    [("m/main.go", code)],
    "type,count\nmain.Chunk,1000\nmain.Zone,3000\nmain.Room,2000\n",
    () => { expect run_command("--heap m live.csv") == printed(expected) },
  )
}

test "a batch of 0 stops --heap, and is ignored without it" with scenarios {
  code = go_file("main", [], [item_type, `func main() {}`])

  with_module([("m/main.go", code)], "type,count,batch\nmain.Item,10,0\n", () => {
    expect run_command("--heap --write m live.csv")
      == refusal(1, "live.csv: batch: has to be at least 1, on line 2")
    expect read_file("m/main.go") == code
    expect run_command("m live.csv").stdout.contains("saves 80 of 240 live bytes.")
  })
}
