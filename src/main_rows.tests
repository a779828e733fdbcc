// The command's reports on the kinds of type that a row may name.
import server/scenarios { run_command }
import ./main { are_unchanged, go_file, item_type, move_type, printed, with_module }

test "a row may name a struct by its import path or its function, but not by a pointer"
    with scenarios {
  code = `
    package world

    type Slot struct {
      ID  int64
      End struct{}
    }

    func Spawn() {
      type job struct {
        Done bool
        At   int32
        Late bool
      }
      _ = job{true, 1, false}
    }
    `

  expected = `
    Rank  Struct            Live  Size  New size  Bytes saved  Declared at
       1  world.Spawn.job  2,000    12         8        8,000  game/world/world.go:9
       2  world.Slot         500    16         8        4,000  game/world/world.go:3

    Reordered        New order
    world.Spawn.job  At, Done, Late
    world.Slot       End, ID

    In the table, but not a struct of this module
    *world.Slot

    Reordering 2 structs saves 12,000 of 32,000 live bytes.
    Nothing was saved. With --write, this rewrites 1 file and repairs 1 literal.
    `

  files = [("m/game/world/world.go", code)]
  rows = "type,count\nworld.Slot,300\nm/game/world.Slot,200\nworld.Spawn.job,2000\n*world.Slot,7\n"
  with_module(files, rows, () => {
    expect run_command("m live.csv") == printed(expected)
    expect are_unchanged(files)
  })
}

test "a row for a generic struct counts toward what it stores" with scenarios {
  rest = `
    type Slot[X any] struct {
      Value X
      Epoch int64
    }

    var slots []Slot[Item]

    var ids []Slot[int64]

    func main() {}
    `

  code = go_file("main", [], [move_type, item_type, rest])

  expected = `
    Rank  Struct          Live  Size  New size  Bytes saved  Declared at
       1  main.Item  1,000,500    24        16    8,004,000  main.go:9
       2  main.Move     10,000    24        16       80,000  main.go:3

    Reordered  New order
    main.Item  Weight, Cursed, Count
    main.Move  Tick, Kind, Dir

    Shrinks with its contents  Size  New size
    main.Slot[main.Item]         32        24

    Reordering 2 structs saves 8,084,000 of 32,253,600 live bytes.
    Nothing was saved. With --write, this rewrites 1 file and repairs 0 literals.
    `

  with_module(
    [("m/main.go", code)],
    "type,count\nmain.Slot[main.Item],1000000\nmain.Item,500\nmain.Move,10000\nmain.Slot[int64],100\n",
    () => { expect run_command("m live.csv") == printed(expected) },
  )
}

test "a row counts even for an instance that only generic code makes" with scenarios {
  rest = `
    type Entry[K, V any] struct {
      Key    K
      Values [2]V
    }

    type Cache[K, V any] struct{ rows []any }

    func (c *Cache[K, V]) Grow() { c.rows = append(c.rows, new(Entry[K, V])) }
    `

  library = go_file("w", [], [item_type, rest])

  code = `
    package main

    import (
      "m/w"
    )

    func main() {
      var cache w.Cache[int32, w.Item]
      cache.Grow()
    }
    `

  expected = `
    Rank  Struct   Live  Size  New size  Bytes saved  Declared at
       1  w.Item  3,000    24        16       24,000  w/w.go:3

    Reordered  New order
    w.Item     Weight, Cursed, Count

    Shrinks with its contents  Size  New size
    w.Entry[int32,m/w.Item]      56        40

    In the table, but not a struct of this module
    w.Entry[int32,m/w.Gone]

    Reordering 1 struct saves 24,000 of 84,000 live bytes.
    Nothing was saved. With --write, this rewrites 1 file and repairs 0 literals.
    `

  with_module(
    [("m/w/w.go", library), ("m/main.go", code)],
    "type,count\n\"w.Entry[int32,m/w.Item]\",1000\n\"m/w.Entry[int32,m/w.Item]\",500\n\"w.Entry[int32,m/w.Gone]\",7\n",
    () => { expect run_command("m live.csv") == printed(expected) },
  )
}

test "a fixed generic struct keeps its contents in an instance that only the table has"
    with scenarios {
  code = `
    package w
    type Item struct{ a bool; n int64; b bool }
    type Slot[T any] struct{ v T }
    type Packet[T any] struct{ body T } //padtrim:fixed
    `

  expected = `
    Left alone  Size  Could be  Why
    w.Item        24        16  marked as fixed (w.go:4)

    There's nothing to reorder.
    `

  row = each("w.Packet[m.Item]", "w.Slot[m.Packet[m.Item]]", "w.Packet[m.Slot[m.Item]]")
  with_module([("m/w.go", code)], "type,count\n{row},5\n", () => {
    expect run_command("m live.csv") == printed(expected)
  })
}
