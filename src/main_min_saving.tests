// The command with --min-saving.
import server/scenarios { read_file, run_command }
import ./main { are_unchanged, game, game_counts, go_file, item_type, printed, with_module }

test "--min-saving rewrites only what pays, and a later run can do the rest" with scenarios {
  item = go_file("main", [], [item_type, `var sword = Item{false, 2, 1}`])

  code = `
    package main

    type Chest struct {
      Open    bool
      Loot    Item
      Trapped bool
    }

    //padtrim:fixed
    type Header struct {
      Kind  uint8
      Tick  int64
      Flags uint8
    }

    var chest = Chest{true, sword, false}

    func main() {}
    `

  expected = `
    Rank  Struct      Live  Size  New size  Bytes saved  Declared at
       1  main.Item  1,000    24        16        8,000  item.go:3

    Reordered  New order
    main.Item  Weight, Cursed, Count

    Shrinks with its contents  Size  New size
    main.Chest                   40        32

    Left alone   Size  Could be  Why
    main.Chest     32        24  under the minimum saving (main.go:3)
    main.Header    24        16  marked as fixed (main.go:10)

    Reordering 1 struct saves 8,000 of 39,984 live bytes.
    Rewrote 1 file, and repaired 1 literal.
    `

  the_rest = `
    Rank  Struct      Live  Size  New size  Bytes saved  Declared at
       1  main.Chest   999    32        24        7,992  main.go:3

    Reordered   New order
    main.Chest  Loot, Open, Trapped

    Left alone   Size  Could be  Why
    main.Header    24        16  marked as fixed (main.go:10)

    Reordering 1 struct saves 7,992 of 31,984 live bytes.
    Nothing was saved. With --write, this rewrites 1 file and repairs 1 literal.
    `

  with_module(
    [("m/item.go", item), ("m/main.go", code)],
    "type,count\nmain.Item,1\nmain.Chest,999\n",
    () => {
      expect run_command("--write --min-saving 8000 m live.csv") == printed(expected)
      expect read_file("m/item.go")?.contains("Item\{Cursed: false, Weight: 2, Count: 1}") == true
      expect read_file("m/main.go") == code
      expect run_command("--min-saving 0 m live.csv") == printed(the_rest)
      expect read_file("m/main.go") == code
    },
  )
}

test "a change with no credit stays if its holder needs it" with scenarios {
  code = `
    package main

    type Stat struct {
      Buffed bool
      Value  int64
      Capped bool
    }

    type Mob struct {
      Alive  bool
      Health Stat
      Path   [5]int64
      Boss   bool
    }

    type Pos struct {
      Set bool
      At  int64
      Old bool
    }

    type Vel struct {
      Up    bool
      Speed int64
      Slow  bool
    }

    type Shot struct {
      P  Pos
      V  Vel
      ID int64
    }

    func main() {}
    `

  expected = `
    Rank  Struct      Live  Size  New size  Bytes saved  Declared at
       1  main.Mob   1,000    80        64       16,000  main.go:9
       2  main.Pos     500    24        16        8,000  main.go:16
       3  main.Stat  1,000    24        16            0  main.go:3

    Reordered  New order
    main.Mob   Health, Path, Alive, Boss
    main.Pos   At, Set, Old
    main.Stat  Value, Buffed, Capped

    Shrinks with its contents  Size  New size
    main.Shot                    56        48

    Left alone  Size  Could be  Why
    main.Vel      24        16  under the minimum saving (main.go:22)

    Reordering 3 structs saves 24,000 of 112,000 heap bytes.
    Nothing was saved. With --write, this rewrites 1 file and repairs 0 literals.
    `

  with_module([("m/main.go", code)], "type,count\nmain.Mob,1000\nmain.Shot,500\n", () => {
    expect run_command("--heap --min-saving 1 m live.csv") == printed(expected)
  })
}

test "a holder may need reordering once what it stores is dropped" with scenarios {
  code = `
    package main

    type Aim struct {
      Yaw   int8
      Range int32
      Pitch int8
    }

    type Turret struct {
      Aim  Aim
      ID   int64
      Ammo int32
    }

    func main() {}
    `

  expected = `
    Rank  Struct        Live  Size  New size  Bytes saved  Declared at
       1  main.Turret  1,000    32        24        8,000  main.go:9

    Reordered    New order
    main.Turret  ID, Aim, Ammo

    Left alone  Size  Could be  Why
    main.Aim      12         8  under the minimum saving (main.go:3)

    Reordering 1 struct saves 8,000 of 32,120 live bytes.
    Nothing was saved. With --write, this rewrites 1 file and repairs 0 literals.
    `

  with_module([("m/main.go", code)], "type,count\nmain.Aim,10\nmain.Turret,1000\n", () => {
    expect run_command("--min-saving 100 m live.csv") == printed(expected)
  })
}

test "a minimum saving that isn't a whole number is refused" with scenarios {
  with_module(game, game_counts, () => {
    result = run_command("m live.csv --write --min-saving {each("-1", "1.5", "8K", "")}")
    expect result.exit_code == 2 and result.stdout == "" and result.stderr.contains("--min-saving")
    expect are_unchanged(game)
  })
}

test "nothing is written if no change pays" with scenarios {
  with_module(game, game_counts, () => {
    result = run_command("m live.csv --write --min-saving 99999999999999999999")
    expect result.exit_code == 0 and result.stdout.ends_with("There's nothing to reorder.\n")
    expect result.stdout.count("under the minimum saving") == 2
    expect are_unchanged(game)
  })
}
