// What's left alone for the sake of code that the type checker doesn't see. Each module is judged
// twice: once with that code hidden, and once with it in plain sight, which shows that it compiles
// and that it does depend on the struct.
import ./golang { Source }
import ./plan
import ./samples { index_of, module_of }

// Header and Item could both shrink, and no sample depends on Item's layout.
const world = `
  package world
  type Header struct { Kind uint8; Seq uint32; Flag uint8 }
  type Item struct { A bool; B int64; C bool }
  func Latest() Header { return Header{} }
  var Loot Item
  `

// Returns why each of Header and Item is left alone, or "moved".
fn fates(sources: [Source], tags: [Text] = []) -> (Text, Text) {
  var checker = samples.checker(tags: tags)
  survey = checker.survey(sources)
  outcomes = plan.plan(survey)
  why: List<Text> = ["Header", "Item"].map(name => {
    :pinned(pin, _) = outcomes[index_of(survey, name)].decision else return "moved"
    pin.reason.name
  })

  (why[0], why[1])
}

fn keeps_only_header(sources: [Source], tags: [Text] = []) -> Bool {
  (header, item) = fates(sources, tags)
  header != "moved" and item == "moved"
}

// Some declarations that need the tag replay, and code that uses them. In that code, @ stands for
// their package, and # for a Header.
data Part { declarations: Text, use: Text }

// The folders of the code that comes up with a Header, of the code that depends on its layout, and
// of the code that brings them together.
data Folders { giver: Text, taker: Text, caller: Text, have_built_files: Bool }

fn package_in(folder: Str) -> Str { folder.cut_last('/').1 else folder }

// Makes a file that needs the tag replay, and imports whichever packages its code names.
fn replay_file(folder: Str, name: Str, code: Str, others: [Text] = []) -> (Text, Text) {
  var text = "//go:build replay\npackage {package_in(folder)}\n"
  for path in ["encoding/binary", "unsafe", "game/world"] + others.map(other => "game/{other}") {
    if code.contains("{package_in(path)}.") { text.add("import \"{path}\"\n") }
  }

  ("{folder}/{name}.go", text + code)
}

fn replay_module(giver: Part, taker: Part, folders: Folders) -> List<Source> {
  prefixes: List<Text> = [folders.giver, folders.taker].map(folder => if folder == folders.caller {
    ""
  } else {
    "{package_in(folder)}."
  })

  call = taker.use.replace("@", prefixes[1]).replace("#", giver.use.replace("@", prefixes[0]))
  var files: List<(Text, Text)> = [
    ("world/world.go", world),
    replay_file(folders.giver, "giver", giver.declarations),
    replay_file(folders.taker, "taker", taker.declarations),
    replay_file(folders.caller, "caller", "func run() \{ {call} }", [folders.giver, folders.taker]),
  ]

  if folders.have_built_files {
    for folder in Set.of([folders.giver, folders.taker, folders.caller]) {
      files.push(("{folder}/built.go", "package {package_in(folder)}"))
    }
  }

  module_of(files.map(((path, text)) => (path[..], text[..])))
}

// Returns each way to lay the parts out that doesn't leave just Header alone, in both builds.
fn layouts_that_fail(giver: Part, taker: Part) -> List<Folders> {
  var failed = List<Folders>()
  for (giver_folder, taker_folder, caller) in [
    ("app", "app", "app"),
    ("app", "wire", "app"),
    ("state", "app", "app"),
    ("state", "wire", "app"),
    ("_old/state", "testdata/wire", "app"),
    ("_tools/app", "_tools/app", "_tools/app"),
  ] {
    for have_built_files in [false, true] {
      folders = Folders { giver: giver_folder, taker: taker_folder, caller, have_built_files }
      sources = replay_module(giver, taker, folders)
      if not keeps_only_header(sources, ["replay"]) or not keeps_only_header(sources) {
        failed.push(folders)
      }
    }
  }

  failed
}

const givers: List<Part> = [
  Part { declarations: `func Get() world.Header { return world.Latest() }`, use: "@Get()" },
  Part { declarations: `var Last = world.Latest()`, use: "@Last" },
  Part { declarations: `var Last = get(); func get() (h world.Header) { return }`, use: "@Last" },
  Part {
    declarations: `type Store int; func (Store) Get() (h []world.Header) { return }`,
    use: "@Store(0).Get()[0]",
  },
]

const encoders: List<Part> = [
  Part { declarations: "", use: `binary.Append(nil, nil, #)` },
  Part { declarations: `func Put(v any) { binary.Append(nil, nil, v) }`, use: `@Put(#)` },
  Part {
    declarations: `var Queue chan interface{}; func drain() { binary.Append(nil, nil, <-Queue) }`,
    use: `@Queue <- #`,
  },
  Part {
    declarations: `type Conn int; func (Conn) Put(all ...any) { binary.Append(nil, nil, all[0]) }`,
    use: `@Conn(0).Put(#)`,
  },
]

test "a struct that another build encodes is left alone, whichever folders that code is in" {
  expect layouts_that_fail(each(givers), each(encoders)) == []
}

test "so is one that's already in an interface when another package gives it to the encoder" {
  giver = Part { declarations: `func Get() any { return world.Latest() }`, use: "@Get()" }
  expect layouts_that_fail(giver, each(encoders)) == []
}

test "an unbuilt package costs nothing if it's cut off from the rest, or encodes no interface" {
  (taker, call) = each(
    (`func Put(v any) { binary.Append(nil, nil, v) }`, `println(world.Latest().Seq)`),
    (`func Put(n uint32) { binary.Append(nil, nil, n) }`, `wire.Put(world.Latest().Seq)`),
  )

  files = [
    replay_file("wire", "taker", taker),
    replay_file("app", "caller", "func run() \{ {call} }", ["wire"]),
    ("world/world.go", world + "\nvar _ = any(Loot)"),
  ]

  expect fates(module_of(files.map(((path, text)) => (path[..], text[..])))) == ("moved", "moved")
}
