// The command on modules with code that go/types doesn't check.
import server/scenarios { read_file, run_command, write_file }
import ./main { are_unchanged, go_file, item_type, loose_file, printed, with_module }

// Of `files` and item.go, only item.go may change. There are 500 of the struct `kept`.
fn expect_only_item_rewritten(files: [(Str, Str)], kept: Str, left_alone: Str, live_bytes: Str) {
  changes = `
    Rank  Struct      Live  Size  New size  Bytes saved  Declared at
       1  main.Item  1,000    24        16        8,000  item.go:3

    Reordered  New order
    main.Item  B, A, C
    `

  total = "Reordering 1 struct saves 8,000 of {live_bytes} live bytes."
  report = "{changes}\n\n{left_alone}\n\n{total}\n"
  with_module(files, "type,count\nmain.Item,1000\n{kept},500\n", () => {
    write_file("m/item.go", loose_file("main", "Item") + "\nvar item = Item\{true, 7, false}")
    preview = "Nothing was saved. With --write, this rewrites 1 file and repairs 1 literal."
    expect run_command("m live.csv") == printed("{report}{preview}")
    expect run_command("--write m live.csv")
      == printed("{report}Rewrote 1 file, and repaired 1 literal.")
    expect are_unchanged(files)
    expect read_file("m/item.go")?.contains("Item\{A: true, B: 7, C: false}") == true
  })
}

fn expect_header_kept(files: [(Str, Str)], why: Str) {
  left_alone = "Left alone   Size  Could be  Why\nmain.Header    12         8  {why}"
  expect_only_item_rewritten(files, "main.Header", left_alone, "30,000")
}

const header_type = `
  type Header struct {
    Kind uint8
    Seq  uint32
    Flag uint8
  }
  `

const records_header = `func main() { record(Header{Kind: 1, Seq: 2, Flag: 3}) }`
const without_replay = "//go:build !replay\n\npackage main\n\nfunc record(h Header) \{}\n"

const fixed_packet = `
  //padtrim:fixed
  type Packet[T any] struct{ Body T }

  func wrap[T any](v T) Packet[T] { return Packet[T]{Body: v} }
  `

const keys_from_c = `
  package main

  // enum { KEY_W = 87, KEY_S = 83 };
  import "C"

  const KeyW, KeyS = C.KEY_W, C.KEY_S
  `

test "a struct keeps its bytes if a package that's wholly outside the build encodes it"
    with scenarios {
  with_replay = `
    //go:build replay

    package main

    import "m/wire"

    func record(h Header) { wire.Put(h) }
    `

  wire = `
    //go:build replay

    package wire

    import (
      "bytes"
      "encoding/binary"
      "fmt"
    )

    func Put(v any) {
      var b bytes.Buffer
      binary.Write(&b, binary.BigEndian, v)
      fmt.Printf("%x\n", b.Bytes())
    }
    `

  expect_header_kept(
    [
      ("m/main.go", go_file("main", [], [header_type, records_header])),
      ("m/off.go", without_replay),
      ("m/on.go", with_replay),
      ("m/wire/wire.go", wire),
    ],
    "possibly encoded in the order of its fields (wire/wire.go:13)",
  )
}

test "a fixed generic struct keeps its contents in an instance that only a tag's build makes"
    with scenarios {
  with_replay = `
    //go:build replay

    package main

    import "fmt"

    func record(h Header) { fmt.Println(wrap(h)) }
    `

  expect_header_kept(
    [
      ("m/main.go", go_file("main", [], [fixed_packet, header_type, records_header])),
      ("m/off.go", without_replay),
      ("m/on.go", with_replay),
    ],
    "marked as fixed (main.go:4)",
  )
}

test "a fixed generic struct keeps contents that another target gives it without naming them"
    with scenarios {
  rest = `
    func latest() Header { return Header{Kind: 1, Seq: 2, Flag: 3} }

    func main() {}
    `

  for_windows = `
    package main

    import "fmt"

    func init() { fmt.Println(wrap(latest())) }
    `

  expect_header_kept(
    [
      ("m/main.go", go_file("main", [], [fixed_packet, header_type, rest])),
      ("m/trace_windows.go", for_windows),
    ],
    "marked as fixed (main.go:4)",
  )
}

test "a literal keeps its values if its key in a map is a constant from C" with scenarios {
  code = `
    package main

    import "fmt"

    type Move struct {
      DX    int8
      Speed int64
      DY    int8
    }

    var moves = map[int]Move{KeyW: {1, 2, 3}, KeyS: {4, 5, 6}}

    func main() {
      m := moves[KeyW]
      fmt.Println(m.DX, m.Speed, m.DY)
    }
    `

  left_alone = `
    Left alone  Size  Could be  Why
    main.Move     24        16  named in a file that uses C or isn't in this build (main.go:11)
    `

  files = [("m/keys.go", keys_from_c), ("m/main.go", code)]
  expect_only_item_rewritten(files, "main.Move", left_alone, "36,000")
}

test "a struct keeps its bytes if a variable from C is cast to it" with scenarios {
  from_c = `
    package main

    // static struct { char kind; int seq; char flag; } shared = {1, 2, 3};
    // void *region(void) { return &shared; }
    import "C"

    var region = C.region()
    `

  rest = `
    func main() {
      h := (*Header)(unsafe.Pointer(region))
      fmt.Println(h.Kind, h.Seq, h.Flag)
    }
    `

  code = go_file("main", ["fmt", "unsafe"], [header_type, rest])

  expect_header_kept(
    [("m/c.go", from_c), ("m/main.go", code)],
    "named in a file that uses C or isn't in this build (main.go:15)",
  )
}

test "a struct keeps its bytes if it's encoded under a map key from C" with scenarios {
  rest = `
    var b bytes.Buffer
    var order = binary.BigEndian
    var send = map[int]func(Header){KeyW: func(h Header) { binary.Write(&b, order, h) }}

    func main() {
      h := Header{Kind: 1, Seq: 2, Flag: 3}
      for _, f := range send {
        f(h)
      }
      fmt.Printf("%x\n", b.Bytes())
    }
    `

  code = go_file("main", ["bytes", "encoding/binary", "fmt"], [header_type, rest])

  expect_header_kept(
    [("m/keys.go", keys_from_c), ("m/main.go", code)],
    "named in a file that uses C or isn't in this build (main.go:17)",
  )
}

test "a file's literals are repaired in its own build, and keep their struct in any other"
    with scenarios {
  cheats = `
    //go:build debug

    package main

    var cheats = []*Item{{true, 7, 1}, {Weight: 9}}
    `

  in_build = `
    Rank  Struct      Live  Size  New size  Bytes saved  Declared at
       1  main.Item  1,000    24        16        8,000  main.go:3

    Reordered  New order
    main.Item  Weight, Cursed, Count

    Reordering 1 struct saves 8,000 of 24,000 live bytes.
    Nothing was saved. With --write, this rewrites 3 files and repairs 2 literals.
    `

  outside_build = `
    Left alone  Size  Could be  Why
    main.Item     24        16  named in a file that uses C or isn't in this build (cheat_windows.go:5)

    There's nothing to reorder.
    `

  code = go_file("main", [], [item_type, `func main() {}`])
  files: List<(Str, Str)> = [
    ("m/main.go", code),
    ("m/main_test.go", "package main\n\nvar sample = Item\{false, 1, 2}\n"),
    ("m/cheat_windows.go", cheats),
  ]

  with_module(files, "type,count\nmain.Item,1000\n", () => {
    expect run_command("--os windows --tags debug m live.csv") == printed(in_build)
    expect run_command("--write --os windows m live.csv") == printed(outside_build)
    expect are_unchanged(files)
  })
}
