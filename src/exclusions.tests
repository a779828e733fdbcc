import ./samples { module_of }

const paths: List<Text> = [
  "third.go",
  "third/a.go",
  "third/deep/er/b.go",
  "third_party/c.go",
  "x/third/d.go",
  "..x/e.go",
  ".third/f.go",
]

fn covered_by(folders: [Text]) -> List<Text> {
  exclusions = Exclusions.new(folders, module_of(paths.map(path => (path[..], ""))))
  paths.filter(path => exclusions.covers(path))
}

test "a folder covers all that's below it, by whole names from the root" {
  folder = each("third", "./third", "third/", "./third/", ".//third/.")
  expect covered_by([folder]) == ["third/a.go", "third/deep/er/b.go"]
}

test "a folder needs no source file of its own, and its name may begin with dots" {
  expect covered_by(["third/deep", "..x", ".third"])
    == ["third/deep/er/b.go", "..x/e.go", ".third/f.go"]
}

test "folders may repeat and overlap" {
  expect covered_by(["third/deep", "third", "third/"]) == covered_by(["third"])
}

test "a dot covers the whole module, and no folder covers nothing" {
  expect covered_by([each(".", "./")]) == paths
  expect covered_by([]).is_empty()
}

test "a bad folder is refused as it was written, even beside a good one" {
  (folder, problem) = each(
    ("", "it's empty"),
    (each("/", "/third"), "it has to be a path from the module's root"),
    (each("..", "../third", "x/../third", "third/../"), "it can't have a .. part"),
    (
      each("thir", "Third", "deep", "./gone/", "third.go", "third/a.go/", "go.mod", " "),
      "it isn't a folder with any of the module's source files",
    ),
  )

  _ = covered_by([".", folder]) catch e {
    expect e == BadFolder { folder, problem }
    return
  }

  expect false
}
