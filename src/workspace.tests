import file_details
import system { FakeDisk }
import ./plan
import ./rewrite
import ./samples { module_of, survey_of }
import ./verify

// Each file has a literal of the other's struct, which would still compile with its values swapped.
fn disk_with_module() -> FakeDisk {
  var disk = FakeDisk.new()
  for file in module_of([
    ("a.go", `package game; type A struct { x int8; y int; z int8 }; var _ = B{1, 2, 3}`),
    ("b.go", `package game; type B struct { x int8; y int; z int8 }; var _ = A{4, 5, 6}`),
  ]) {
    disk.files["m/{file.path}"] = file.contents
  }

  disk
}

with Fs, Disk, FileInfo, FileControl = disk_with_module()

fn on_disk() -> List<Source> { read_sources(io.Folder.open_to_read("m"), "m") }

fn rewrite_of(sources: [Source]) -> Rewrite {
  var checker = samples.checker()
  survey = checker.survey(sources)
  rewrite.prepare(edit checker, sources, survey, plan.plan(survey))
}

fn save_rewrite_of(sources: [Source]) {
  save(io.Folder.open_to_edit("m"), "m", sources, rewrite_of(sources))
}

test "wherever the power fails, literals keep their values, and a second run finishes the job" {
  set_time_limit(120s)
  sources = on_disk()
  changes = rewrite_of(sources)
  last_cut = 30
  cut = each(0..=last_cut)
  Disk.power_loss_after = cut
  save(io.Folder.open_to_edit("m"), "m", sources, changes) catch _ { expect cut < last_cut }
  Disk.restart(each(0..10))
  verify.check_literals(survey_of(sources), survey_of(on_disk()))

  save_rewrite_of(on_disk())
  expect on_disk() == rewrite.with_replaced(sources, changes.reordered)
}

test "nothing is saved if a file was edited or added since the module was read" {
  sources = on_disk()
  Fs.files[each("m/b.go", "m/new.go")] = `package game; var _ = A{7, 8, 9}`.bytes
  edited = on_disk()
  expect save_rewrite_of(sources) fails io.Error { reason: :changed, .. }
  expect on_disk() == edited
}

test "nothing is saved if a link to more of the module's code was added since it was read" {
  sources = on_disk()
  Fs.files["out/tool.go"] = `package tool; import "game"; var _ = game.A{7, 8, 9}`.bytes
  file_details.make_symlink("../out", "m/tool")
  expect save_rewrite_of(sources) fails io.Error { reason: :link, .. }
  expect sources.all(source => Fs.files["m/{source.path}"] == source.contents)
}

test "a folder that can't be read is an error, unless it's hidden by a dot" {
  sources = on_disk()
  Fs.files["m/.cache/x.go"] = []
  file_details.chmod("m/.cache", 0)
  expect on_disk() == sources

  Fs.files["m/shut/x.go"] = []
  file_details.chmod("m/shut", 0)
  expect on_disk() fails io.Error { reason: :denied, .. }
}
