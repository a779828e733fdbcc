import file_details
import system { FakeDisk }
import ./workspace
import ./samples

const uses_world = `package tool; import "game/world"; var _ = world.Item{1, 2, 3}`

with Fs, Disk, FileInfo, FileControl = FakeDisk.new()

// Makes the module m, with these files and links, and returns the link that's refused or else "".
fn refused(files: [(Str, Str)], links: [(Str, Str)]) -> Text {
  Fs.files["m/go.mod"] = "module game".bytes
  Fs.files["m/world/world.go"] = "package world".bytes
  for (path, text) in files { Fs.files[path] = text.bytes }
  for (at, target) in links {
    file_details.make_symlink(system.any_path(target), system.any_path(at))
  }

  _ = workspace.read_sources(io.Folder.open_to_read("m"), "m") catch io.Error(e) {
    expect e.reason is :link
    return "{e.path}"
  }

  ""
}

test "a link is refused if a file behind it imports the module, in any build" {
  (path, header) = each(
    ("out/a_windows.go", ""),
    ("out/a_test.go", ""),
    ("out/.hidden/a.go", "//go:build replay\n"),
  )

  files = [(path, "{header}{uses_world}"[..]), ("art/a.png", "")]
  expect refused(files, [("m/art", "../art"), ("m/tool", "../out")]) == "m/tool"
}

test "a go.mod above where a link leads doesn't keep Go from building it as the module's" {
  files = [("out/go.mod", "module other"), ("out/tool/a.go", uses_world)]
  expect refused(files, [("m/tool", "../out/tool")]) == "m/tool"
}

test "a file behind a link may itself be a link" {
  files = [("out/notes.txt", ""), ("far/a.go", uses_world)]
  expect refused(files, [("m/tool", "../out"), ("out/a.go", "../far/a.go")]) == "m/tool"
}

test "a link is refused if any build imports a package behind it, even as a dependency" {
  required = "module game\nrequire example.com/dep v1.0.0\n"
  (link, package_file, manifest, imported) = each(
    ("m/phys", "out/body/a.go", "module game", "game/phys/body"),
    ("m/vendor", "out/example.com/dep/a.go", required, "example.com/dep"),
    ("m/fork", "out/a.go", "{required}replace example.com/dep => ./fork", "example.com/dep"),
  )

  importer = "package game; import _ \"{imported}\""
  files = [
    ("m/go.mod", manifest[..]),
    (each("m/a.go", "m/a_test.go", "m/a_windows.go"), importer[..]),
    (package_file, "package p"),
  ]

  expect refused(files, [(link, "../out")]) == link
}

test "a link is passed over if it leads nowhere, or to no code outside the module's folder" {
  files = [("m/cmd/a.go", uses_world), ("art/a.png", ""), ("art/_draft.go", uses_world)]
  target = each("gone", "link", "go.mod", "go.mod/x", "cmd", ".", "..", "../art", "../art/a.png")
  expect refused(files, [("m/link", target), ("art/back", "../m/cmd"), ("art/up", "..")]) == ""
}

test "a link is passed over if its code is another module's, or has nothing to do with this one" {
  files: List<(Str, Str)> = each(
    [("out/go.mod", "module other"), ("out/deep/a.go", uses_world)],
    [("out/a.go", `package tool // It doesn't import "game/world".`)],
    [("out/a.go", `package tool; import ("gamepad"; "game/unknown")`)],
    [("out/a.go", "not Go"), ("out/.git/a.go", uses_world)],
    [
      ("out/a.go", `package a; import "game/in"`),
      ("m/in/go.mod", "module game/in"),
      ("m/in/a.go", ""),
    ],
    [("out/a.go", "package a"), ("m/a.go", `package game; import "game/tools"`)],
    [
      (
        "m/go.mod",
        "module game\nrequire example.com/dep v1.0.0\nreplace example.com/dep => ./tool",
      ),
      ("m/a.go", `package game; import "example.com/dep"`),
      ("m/vendor/example.com/dep/a.go", "package dep"),
      ("out/a.go", "package dep"),
    ],
  )

  expect refused(files, [("m/tool", "../out")]) == ""
}

test "what this user can't read behind a link is passed over, but a failing disk isn't" {
  Fs.files["out/shut/a.go"] = uses_world.bytes
  Fs.files["out/b.go"] = "package tool".bytes
  file_details.chmod(each("out", "out/shut"), 0)
  expect refused([], [("m/tool", "../out")]) == ""

  file_details.chmod("out", 0o755)
  Fs.read.answer_next(:failed(:other))
  expect first_in_use("m", ["tool"], samples.module_of([])) fails io.Error { reason: :other, .. }
}
