// The command's reports on structs that reach an encoder inside an interface.
import server/scenarios { read_file, run_command }
import ./main { go_file, item_type, move_type, printed, with_module }

test "a message that's queued for an encoder keeps its layout" with scenarios {
  rest = `
    type Player struct {
      Online bool
      Name   string
      Team   uint8
    }

    var loot = Item{true, 5, 6}

    func main() {
      queue := make(chan any, 1)
      queue <- Move{1, 2, 3}
      binary.Write(os.Stdout, binary.BigEndian, <-queue)
      fmt.Println(loot.Weight, Player{Name: "ann"})
    }
    `

  code = go_file("main", ["encoding/binary", "fmt", "os"], [move_type, item_type, rest])

  expected = `
    Rank  Struct       Live  Size  New size  Bytes saved  Declared at
       1  main.Item     500    24        16        4,000  main.go:15
       2  main.Player   200    32        24        1,600  main.go:21

    Reordered    New order
    main.Item    Weight, Cursed, Count
    main.Player  Name, Online, Team

    Left alone  Size  Could be  Why
    main.Move     24        16  possibly encoded in the order of its fields (main.go:32)

    Reordering 2 structs saves 5,600 of 42,400 live bytes.
    Rewrote 1 file, and repaired 1 literal.
    `

  with_module(
    [("m/main.go", code)],
    "type,count\nmain.Move,1000\nmain.Item,500\nmain.Player,200\n",
    () => {
      expect run_command("m live.csv --write") == printed(expected)
      expect read_file("m/main.go")?.contains("Kind uint8\n\tTick int64\n\tDir  uint8") == true
    },
  )
}

test "a message that's sent through an interface's method keeps its contents" with scenarios {
  frame = `
    type Frame struct {
      Seq  int64
      Last Move
    }
    `

  rest = `
    type Sender interface{ Send(message any) }

    type conn int

    func (conn) Send(message any) { binary.Write(os.Stdout, binary.BigEndian, message) }

    func main() {
      var out Sender = conn(0)
      out.Send(&Frame{7, Move{1, 2, 3}})
    }
    `

  code = go_file("main", ["encoding/binary", "os"], [move_type, frame, item_type, rest])

  expected = `
    Rank  Struct     Live  Size  New size  Bytes saved  Declared at
       1  main.Item   500    24        16        4,000  main.go:19

    Reordered  New order
    main.Item  Weight, Cursed, Count

    Left alone  Size  Could be  Why
    main.Move     24        16  stored in a struct that's possibly encoded in the order of its fields (main.go:29)

    Reordering 1 struct saves 4,000 of 15,200 live bytes.
    Nothing was saved. With --write, this rewrites 1 file and repairs 0 literals.
    `

  with_module([("m/main.go", code)], "type,count\nmain.Frame,100\nmain.Item,500\n", () => {
    expect run_command("m live.csv") == printed(expected)
  })
}

test "a batch of messages pins whatever else could be in it" with scenarios {
  rest = `
    type Stats struct {
      Ready bool
      Kills int
      Team  uint8
    }

    func main() {
      var batch []any
      batch = append(batch, []Move{{1, 2, 3}})
      for _, message := range batch {
        binary.Write(os.Stdout, binary.BigEndian, message)
      }
      fmt.Println(Item{true, 5, 6}, Stats{true, 8, 9})
    }
    `

  code = go_file("main", ["encoding/binary", "fmt", "os"], [move_type, item_type, rest])

  expected = `
    Rank  Struct      Live  Size  New size  Bytes saved  Declared at
       1  main.Stats    30    24        16          240  main.go:21

    Reordered   New order
    main.Stats  Kills, Ready, Team

    Left alone  Size  Could be  Why
    main.Move     24        16  possibly encoded in the order of its fields (main.go:31)
    main.Item     24        16  possibly encoded in the order of its fields (main.go:31)

    Reordering 1 struct saves 240 of 12,720 live bytes.
    Nothing was saved. With --write, this rewrites 1 file and repairs 1 literal.
    `

  with_module([("m/main.go", code)], "type,count\nmain.Item,500\nmain.Stats,30\n", () => {
    expect run_command("m live.csv") == printed(expected)
  })
}

test "a message that can be traced pins nothing else" with scenarios {
  rest = `
    func send(message any) { binary.Write(os.Stdout, binary.BigEndian, message) }

    func main() {
      send(Move{1, 2, 3})
      fmt.Println(Item{true, 5, 6})
    }
    `

  code = go_file("main", ["encoding/binary", "fmt", "os"], [move_type, item_type, rest])

  expected = `
    Rank  Struct     Live  Size  New size  Bytes saved  Declared at
       1  main.Item   500    24        16        4,000  main.go:15

    Reordered  New order
    main.Item  Weight, Cursed, Count

    Left alone  Size  Could be  Why
    main.Move     24        16  encoded in the order of its fields (main.go:21)

    Reordering 1 struct saves 4,000 of 36,000 live bytes.
    Nothing was saved. With --write, this rewrites 1 file and repairs 1 literal.
    `

  with_module([("m/main.go", code)], "type,count\nmain.Move,1000\nmain.Item,500\n", () => {
    expect run_command("m live.csv") == printed(expected)
  })
}

test "any other reason is shown before the possibility of being encoded" with scenarios {
  code = `
    package main
    import "encoding/binary"
    type Deep struct{ a bool; n int64; b bool }
    type Middle struct{ c bool; deep Deep; d bool }
    type Wire struct{ middle Middle } //padtrim:fixed
    type Frame struct{ middle Middle }
    type Inner struct{ e bool; n int64; f bool }
    type Twin struct{ g bool; inner Inner; h bool }
    var _ struct{ g bool; inner Inner; h bool }
    var queue, _ = make(chan any), []any{Deep{}, Middle{}, Frame{}, Twin{}}
    func main() { binary.Append(nil, nil, <-queue) }
    `

  expected = `
    Left alone   Size  Could be  Why
    main.Deep      24        16  stored in a struct that's marked as fixed (main.go:5)
    main.Middle    40        32  stored in a struct that's marked as fixed (main.go:5)
    main.Inner     24        16  stored in a struct that's possibly encoded in the order of its fields (main.go:11)
    main.Twin      40        32  interchangeable with another struct (main.go:9)

    There's nothing to reorder.
    `

  with_module([("m/main.go", code)], "type,count\n", () => {
    expect run_command("m live.csv") == printed(expected)
  })
}
