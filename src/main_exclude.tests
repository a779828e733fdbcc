// The command with --exclude.
import server/scenarios { read_file, run_command, write_file }
import ./main { are_unchanged, game, game_counts, loose_file, printed, refusal, with_module }

const world_file = loose_file("world", "Item")
const phys_file = loose_file("phys", "Body")

const uses_both = `
  package main

  import (
    "m/third_party/phys"
    "m/world"
  )

  var item = world.Item{true, 7, false}
  var body = phys.Body{false, 9, true}

  func main() {}
  `

const third_party: [(Str, Str)] = [
  ("m/world/world.go", world_file),
  ("m/third_party/phys/phys.go", phys_file),
  ("m/main.go", uses_both),
]

const third_party_counts = "type,count\nworld.Item,1000\nphys.Body,5000\n"

test "an excluded struct is left alone, and its objects stay in the total" with scenarios {
  expected = `
    Rank  Struct       Live  Size  New size  Bytes saved  Declared at
       1  world.Item  1,000    24        16        8,000  world/world.go:3

    Reordered   New order
    world.Item  B, A, C

    Left alone  Size  Could be  Why
    phys.Body     24        16  in an excluded folder (third_party/phys/phys.go:3)

    Reordering 1 struct saves 8,000 of 144,000 live bytes.
    Nothing was saved. With --write, this rewrites 2 files and repairs 1 literal.
    `

  with_module(third_party, third_party_counts, () => {
    expect run_command("--exclude third_party m live.csv") == printed(expected)
  })
}

test "--write keeps out of an excluded folder, but not one whose name begins the same"
    with scenarios {
  expected = `
    Rank  Struct   Live  Size  New size  Bytes saved  Declared at
       1  party.C    30    24        16          240  third_party/c.go:3

    Reordered  New order
    party.C    B, A, C

    Left alone  Size  Could be  Why
    third.A       24        16  in an excluded folder (third/a.go:3)
    deep.B        24        16  in an excluded folder (third/deep/b.go:3)

    Reordering 1 struct saves 240 of 1,440 live bytes.
    Rewrote 1 file, and repaired 0 literals.
    `

  (a, b, c) = (loose_file("third", "A"), loose_file("deep", "B"), loose_file("party", "C"))
  files: List<(Str, Str)> = [
    ("m/third/a.go", a),
    ("m/third/deep/b.go", b),
    ("m/third_party/c.go", c),
  ]
  with_module(files, "type,count\nthird.A,10\ndeep.B,20\nparty.C,30\n", () => {
    expect run_command("--write --exclude ./third/ m live.csv") == printed(expected)
    expect read_file("m/third/a.go") == a and read_file("m/third/deep/b.go") == b
    expect read_file("m/third_party/c.go") == c.replace("A bool\n\tB int64", "B int64\n\tA bool")
  })
}

test "an excluded struct shrinks with its contents, and its holder sees that size" with scenarios {
  shop = `
    package shop

    import "m/base"

    type Bag struct {
      Open  bool
      Items [2]base.Item
      Full  bool
    }
    `

  world = `
    package world

    import "m/shop"

    type Hero struct {
      Up   bool
      Bag  shop.Bag
      Away bool
    }
    `

  expected = `
    Rank  Struct      Live  Size  New size  Bytes saved  Declared at
       1  base.Item    220    24        16        1,760  base/base.go:3
       2  world.Hero    10    80        56           80  world/world.go:5

    Reordered   New order
    base.Item   B, A, C
    world.Hero  Bag, Up, Away

    Shrinks with its contents  Size  New size
    shop.Bag                     64        48

    Left alone  Size  Could be  Why
    shop.Bag      48        40  in an excluded folder (shop/shop.go:5)

    Reordering 2 structs saves 1,840 of 7,200 live bytes.
    Nothing was saved. With --write, this rewrites 2 files and repairs 0 literals.
    `

  base = loose_file("base", "Item")
  files: List<(Str, Str)> = [
    ("m/base/base.go", base),
    ("m/shop/shop.go", shop),
    ("m/world/world.go", world),
  ]
  with_module(files, "type,count\nshop.Bag,100\nworld.Hero,10\n", () => {
    expect run_command("--exclude shop m live.csv") == printed(expected)
  })
}

test "an excluded folder is shown after a mark, and before the minimum saving" with scenarios {
  expected = `
    Rank  Struct  Live  Size  New size  Bytes saved  Declared at
       1  d.Many   500    24        16        4,000  d/d.go:3

    Reordered  New order
    d.Many     B, A, C

    Left alone  Size  Could be  Why
    a.Wire        24        16  marked as fixed (a/a.go:4)
    b.Rare        24        16  in an excluded folder (b/b.go:3)
    c.Few         24        16  under the minimum saving (c/c.go:3)

    Reordering 1 struct saves 4,000 of 36,072 heap bytes.
    Nothing was saved. With --write, this rewrites 1 file and repairs 0 literals.
    `

  with_module([], "type,count\na.Wire,1000\nb.Rare,1\nc.Few,2\nd.Many,500\n", () => {
    write_file("m/a/a.go", loose_file("a", "Wire", "//padtrim:fixed\n"))
    write_file("m/b/b.go", loose_file("b", "Rare"))
    write_file("m/c/c.go", loose_file("c", "Few"))
    write_file("m/d/d.go", loose_file("d", "Many"))
    expect run_command("--heap --min-saving 100 --exclude a --exclude b m live.csv")
      == printed(expected)
  })
}

test "a dot excludes the whole module" with scenarios {
  expected = `
    Left alone  Size  Could be  Why
    phys.Body     24        16  in an excluded folder (third_party/phys/phys.go:3)
    world.Item    24        16  in an excluded folder (world/world.go:3)

    There's nothing to reorder.
    `

  files: List<(Str, Str)> = [
    ("m/world/world.go", world_file),
    ("m/third_party/phys/phys.go", phys_file),
  ]
  with_module(files, third_party_counts, () => {
    expect run_command("--write --exclude . m live.csv") == printed(expected)
    expect are_unchanged(files)
  })
}

test "a bad folder is named, and nothing is saved" with scenarios {
  (folder, problem) = each(
    ("thirdparty", "it isn't a folder with any of the module's source files"),
    ("docs", "it isn't a folder with any of the module's source files"),
    ("world/../third_party", "it can't have a .. part"),
    ("/m/world", "it has to be a path from the module's root"),
    ("", "it's empty"),
  )

  with_module(third_party, third_party_counts, () => {
    write_file("m/docs/notes.txt", "")
    expect run_command("{each("--write ", "")}--exclude '{folder}' m live.csv")
      == refusal(2, "--exclude \"{folder}\": {problem}")
    expect read_file("m/world/world.go") == world_file
    expect read_file("m/main.go") == uses_both
  })
}

test "a struct that an excluded file builds by position waits until that names its fields"
    with scenarios {
  expected = `
    Left alone  Size  Could be  Why
    phys.Body     24        16  in an excluded folder (third_party/phys/phys.go:3)
    world.Item    24        16  built by position in an excluded folder (third_party/a_test.go:3)

    There's nothing to reorder.
    `

  by_position =
    "package a\nimport \"m/world\"\nvar _=world.Item\{true,1,false}\nvar _=world.Item\{true,2,true}"
  by_name = `package a; import "m/world"; var _=world.Item{A:true,B:1}`
  with_module(third_party, third_party_counts, () => {
    write_file("m/third_party/a_test.go", by_position)
    expect run_command("-w --exclude third_party m live.csv") == printed(expected)
    expect read_file("m/third_party/a_test.go") == by_position
    expect read_file("m/world/world.go") == world_file

    write_file("m/third_party/a_test.go", by_name)
    expect run_command("-w --exclude third_party m live.csv").stdout
      .ends_with("Rewrote 2 files, and repaired 1 literal.\n")
    expect read_file("m/third_party/a_test.go") == by_name
  })
}

test "--help describes --exclude" with scenarios {
  with_module(game, game_counts, () => {
    expect run_command("--help").stdout.contains("--exclude FOLDER    edit nothing in or below")
  })
}

test "a change isn't worth what it would save with an excluded holder reordered" with scenarios {
  // Mob goes from 80 heap bytes to 64 only if both structs are reordered.
  mob = `package mob; import "m/base"; type Mob struct { a bool; x base.Stat; p [5]int64; c bool }`
  with_module([("m/mob/mob.go", mob)], "type,count\nmob.Mob,1000\n", () => {
    write_file("m/base/base.go", loose_file("base", "Stat"))
    command = "--heap --min-saving 1 m live.csv"
    expect run_command(command).stdout.contains("saves 16,000 of 80,000 heap bytes")

    expected = `
      Left alone  Size  Could be  Why
      base.Stat     24        16  under the minimum saving (base/base.go:3)
      mob.Mob       80        72  in an excluded folder (mob/mob.go:1)

      There's nothing to reorder.
      `

    expect run_command("{command} --exclude mob") == printed(expected)
  })
}
