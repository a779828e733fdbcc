// How the command's report words its reasons to leave a struct alone.
import server/scenarios { run_command }
import ./main { are_unchanged, go_file, item_type, printed, with_module }

test "each struct that's left alone has its reason and its place" with scenarios {
  rest = `
    type Ring struct {
      Open bool
      Head int64
      _    [8]byte
      Full bool
    }

    type Raw struct {
      Kind uint8
      Seq  uint32
      Flag uint8
    }

    type Page struct {
      Dirty bool
      Next  int64
      Free  bool
    }

    type Bag struct {
      Worn bool
      Loot Item
      Lost bool
    }

    type Sack struct {
      Worn bool
      Loot Item
      Lost bool
    }

    const pageSize = unsafe.Sizeof(Page{})

    func bytesOf(r *Raw) *[12]byte { return (*[12]byte)(unsafe.Pointer(r)) }

    func pack(b Bag) Sack { return Sack(b) }

    func main() {}
    `

  generated = `
    // Code generated by protogen. DO NOT EDIT.

    package main

    type Reply struct {
      OK   bool
      Code int64
      More bool
    }
    `

  expected = `
    Rank  Struct      Live  Size  New size  Bytes saved  Declared at
       1  main.Item  1,100    24        16        8,800  main.go:5

    Reordered  New order
    main.Item  Weight, Cursed, Count

    Shrinks with its contents  Size  New size
    main.Bag                     40        32
    main.Sack                    40        32

    Left alone  Size  Could be  Why
    main.Ring     32        24  padded by hand (main.go:14)
    main.Raw      12         8  reached through package unsafe (main.go:44)
    main.Page     24        16  measured for a constant or a global (main.go:42)
    main.Bag      32        24  converted to or from another struct (main.go:46)
    main.Sack     32        24  converted to or from another struct (main.go:46)
    main.Reply    24        16  declared, or built by position, in generated code (reply.go:5)

    Reordering 1 struct saves 8,800 of 28,240 live bytes.
    Nothing was saved. With --write, this rewrites 1 file and repairs 0 literals.
    `

  code = go_file("main", [], [`import "unsafe"`, item_type, rest])
  files: List<(Str, Str)> = [("m/main.go", code), ("m/reply.go", generated)]
  with_module(files, "type,count\nmain.Item,1000\nmain.Bag,100\nmain.Reply,10\n", () => {
    expect run_command("m live.csv") == printed(expected)
    expect are_unchanged(files)
  })
}

test "a 32-bit target keeps a struct that has a 64-bit atomic counter" with scenarios {
  stats = `
    import "sync/atomic"

    type Stats struct {
      Hits int64
      Up   bool
      ID   int32
      Away bool
    }
    `

  rest = `
    var stats Stats

    func main() { atomic.AddInt64(&stats.Hits, 1) }
    `

  expected = `
    Rank  Struct      Live  Size  New size  Bytes saved  Declared at
       1  main.Item  1,000    16        12        4,000  main.go:12

    Reordered  New order
    main.Item  Weight, Cursed, Count

    Left alone  Size  Could be  Why
    main.Stats    20        16  laid out for a 64-bit atomic operation (main.go:20)

    Reordering 1 struct saves 4,000 of 18,000 live bytes.
    Nothing was saved. With --write, this rewrites 1 file and repairs 0 literals.
    `

  code = go_file("main", [], [stats, item_type, rest])
  files: List<(Str, Str)> = [("m/main.go", code)]
  with_module(files, "type,count\nmain.Stats,100\nmain.Item,1000\n", () => {
    expect run_command("--arch 386 m live.csv") == printed(expected)
    expect are_unchanged(files)
  })
}

test "a struct that's passed as a dependency's unnamed struct doesn't block the rest"
    with scenarios {
  dependency = `
    package dep

    func Send(v struct {
      A uint8
      B int64
      C uint8
    }) uint8 {
      return v.C
    }
    `

  twin = `
    type T struct {
      A uint8
      B int64
      C uint8
    }
    `

  rest = `
    func main() {
      println(dep.Send(T{1, 2, 3}), Item{true, 5, 6}.Count)
    }
    `

  code = go_file("main", ["example.com/dep"], [twin, item_type, rest])

  expected = `
    Rank  Struct     Live  Size  New size  Bytes saved  Declared at
       1  main.Item   500    24        16        4,000  main.go:13

    Reordered  New order
    main.Item  Weight, Cursed, Count

    Left alone  Size  Could be  Why
    main.T        24        16  interchangeable with another struct (main.go:20)

    Reordering 1 struct saves 4,000 of 36,000 live bytes.
    Rewrote 1 file, and repaired 1 literal.
    `

  with_module(
    [
      ("m/go.mod", "module m\n\ngo 1.24\n\nrequire example.com/dep v1.0.0\n"),
      ("m/vendor/modules.txt", "# example.com/dep v1.0.0\n## explicit; go 1.24\nexample.com/dep\n"),
      ("m/vendor/example.com/dep/dep.go", dependency),
      ("m/main.go", code),
    ],
    "type,count\nmain.T,1000\nmain.Item,500\n",
    () => {
      expect run_command("m live.csv --write") == printed(expected)
    },
  )
}
