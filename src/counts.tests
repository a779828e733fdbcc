import ./live_table { instance_names }
import ./samples { module_of, survey_of }

// The structs are a/world.Player, a/world.Item, b/world.Item and b/world.Empty, in that order.
fn census(rows: Str) -> Census {
  survey = survey_of(module_of([
    (
      "a/world/w.go",
      `package world; type Player struct{ n int }; type Bot Player; type Item struct{ n int }`,
    ),
    ("b/world/w.go", `package world; type Item struct{ n int }; type Empty struct{}`),
  ]))

  census_of("type,count\n{rows}", survey)
}

test "a type goes by its import path or its package's name, and its rows add up" {
  expect census("world.Player,5\ngame/b/world.Item, 7\n world.Bot ,2\nworld.Player,1\n")
    == Census { live: [8, 0, 7, 0], unknown_names: [] }
}

test "names that aren't the module's structs are set aside" {
  expect census("string,9\nhttp.Request,2\nstring,1\n")
    == Census { live: [0, 0, 0, 0], unknown_names: ["string", "http.Request"] }
}

test "a name that fits two structs is refused" {
  expect census("world.Item,1") fails BadTable {
    message: "world.Item could be game/a/world.Item or game/b/world.Item",
  }
}

test "a count has to be a whole number of objects that could exist" {
  expect census(
    each(
      "world.Player,-1",
      "world.Player,1.5",
      "world.Player,",
      "world.Player,9223372036854775807",
      "world.Player,1000000000000000000\nworld.Bot,1000000000000000000",
      "world.Empty,9223372036854775807\nworld.Empty,1",
    )
  ) fails BadTable { .. }
}

test "the table needs its header" {
  expect census_of(each("", "world.Player,1\n"), Survey {
    structs: [],
    literals: [],
    instances: [],
    pointer_size: 8,
  }) fails BadTable { .. }
}

const generics = `
  package w
  import ("game/x.v2"; "sync/atomic")
  type (Item struct{ a, b, c int32 }; Alias = Item; List[T any] []T; Tag[T any] struct{ n int16 })
  type (Slot[T any] struct{ v T }; Pair[K comparable, V any] struct{ k K; v V }; Own[T any] Item)
  var (_ atomic.Int64; _ x.Cell)
  `

// Returns each struct that the rows are counted toward, with its size and its count.
fn counted(rows: [Str]) -> List<Text> {
  text = "type,count\n" + rows.map(row => "\"{row}\",1\n").join("")
  var checker = samples.checker()
  checker.look_for(instance_names(text))
  survey = checker.survey(module_of([
    ("w/w.go", generics),
    ("x.v2/x.go", `package x; type Cell [3]byte`),
    ("a/main.go", `package main; type (Key int8; OnlyA int16; Box[T any] struct{ v T })`),
    ("b/main.go", `package main; type (Key int64; Box[T any] struct{ v T })`),
  ]))

  live = census_of(text, survey).live
  var lines = List<Text>()
  for at, subject in survey.structs {
    if live[at] > 0 {
      lines.push("{subject.names[0].short()} {subject.size} {live[at]}")
    }
  }

  lines
}

test "an instance goes by the name that %T prints" {
  (name, size) = each(
    ("w.Slot[complex128]", 16),
    ("w.Slot[unsafe.Pointer]", 8),
    ("w.Slot[error]", 16),
    ("w.Slot[[2][3]game/w.Item]", 72),
    ("w.Slot[[]*game/w.Item]", 24),
    ("w.Slot[game/w.List[int8]]", 24),
    ("w.Slot[sync/atomic.Int64]", 8),
    ("w.Slot[game/x%2ev2.Cell]", 3),
    ("w.Slot[main.OnlyA]", 2),
    ("w.Pair[game/w.Pair[uint8,uint8],game/w.Slot[game/w.Item]]", 16),
    ("w.Own[int]", 12),
    ("main.Box[main.OnlyA]", 2),
  )

  expect counted([name]) == ["{name} {size} 1"]
}

test "rows for one instance add up however it's spelled, and those for another stay apart" {
  expect counted([
    "w.Pair[uint8,int32]",
    "w.Tag[int]",
    " game/w.Pair[byte, rune] ",
    "w.Tag[bool]",
    "w.Pair[uint8,int32]",
  ]) == ["w.Pair[uint8,int32] 8 3", "w.Tag[int] 2 1", "w.Tag[bool] 2 1"]
}

test "a name that fits two commands' instances is refused, and an import path settles it" {
  expect counted(["main.Box[main.Key]"]) fails BadTable {
    message: "main.Box[main.Key] could be game/a.Box[game/a.Key] or game/b.Box[game/b.Key]",
  }

  expect counted(["w.Slot[main.Key]"]) fails BadTable {
    message: "w.Slot[main.Key] could be game/w.Slot[game/a.Key] or game/w.Slot[game/b.Key]",
  }

  expect counted(["game/b.Box[main.Key]", "w.Slot[game/a.Key]"])
    == ["main.Box[main.Key] 8 1", "w.Slot[main.Key] 1 1"]
}

test "a name that isn't an instance that could exist is set aside" {
  expect counted([
    "w.Slot",
    "w.Slot[]",
    "w.Slot[int",
    "w.Slot[int,]",
    "w.Slot[int]x",
    "w.Slot[int,int]",
    "w.Pair[int]",
    "w.Pair[[]int,int]",
    "w.Item[int]",
    "w.List[int]",
    "*w.Slot[int]",
    "[2]w.Slot[int]",
    "w.Slot[game/w.Slot]",
    "w.Slot[game/w.Item[int]]",
    "w.Slot[game/w.Gone]",
    "w.Slot[game/w.Alias]",
    "w.Slot[gone.Item]",
    "w.Slot[nil]",
    "w.Slot[map[int]int]",
    "w.Slot[[-1]int]",
    "w.Slot[[1125899906842624]uint8]",
    "w.Slot[[9223372036854775807][9223372036854775807]int]",
  ]) == []
}

// Returns the bytes that the table's objects take.
fn bytes_in(text: Str, is_heap: Bool = true, arch: Str = "amd64") -> Int {
  var checker = samples.checker(arch)
  checker.look_for(instance_names(text))
  survey = checker.survey(samples.module_with(`
    type (Six [6]byte; Tiny struct{ b Six }; Wide struct{ p [36]*int }; Box[T any] struct{ v T })
    `))

  found = census_of(text, survey, is_heap)
  List.filled_by(survey.structs.size, at => found.bytes(Size(at), survey.structs[at].size)).sum()
}

test "each row takes its own heap bytes" {
  expect bytes_in("type,count\ngame.Tiny,2") == 16
  expect bytes_in("type,count\ngame.Tiny,1\ngame.Tiny,1") == 32
  expect bytes_in("batch,type,count\n,game.Tiny,3\n 10 ,game.Tiny,11\n ,game.Tiny,1")
    == 32 + 128 + 16
}

test "the target and an instance's arguments decide how it's allocated" {
  expect bytes_in("type,count\ngame.Wide,1") == 288
  expect bytes_in("type,count\ngame.Wide,1", arch: "386") == 160
  expect bytes_in("type,count\ngame.Box[*int],1") == 8
  expect bytes_in("type,count\ngame.Box[int],1") == 16
}

test "a batch has to be a whole number of at least 1, but only for heap bytes" {
  text = "type,count,batch\n{each("game.Tiny", "string")},0,{each("0", "-1", "1.5", "many")}\ngame.Tiny,2,"
  expect bytes_in(text) fails BadTable { .. }
  expect bytes_in(text, is_heap: false) == 12
}

test "the heap bytes have to come to less than 2^63, even if the live bytes do" {
  half = "game.Tiny,{1 << 59},"
  text = "type,count,batch\n" + each("{half}\n{half}", "game.Tiny,1,{1 << 62}")
  expect bytes_in(text) fails BadTable { .. }
  expect bytes_in(text, is_heap: false) > 0
  expect bytes_in("type,count,batch\n{half}\ngame.Tiny,{(1 << 59) - 2},") == Int.max_value() - 15
}
