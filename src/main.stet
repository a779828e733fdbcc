// padtrim [--write] [--heap] [--min-saving BYTES] [--exclude FOLDER]... MODULE COUNTS
import cli
import glue
import grants
import io
import settings
import ./counts
import ./exclusions { BadFolder, Exclusions }
import ./golang { Checker, Source, Survey, Target }
import ./live_table
import ./plan { Outcome }
import ./pruning { Minimum }
import ./report
import ./rewrite { Rewrite }
import ./savings
import ./verify
import ./workspace

// Reorders the fields of a Go module's structs to save memory. MODULE is the folder that has
// go.mod, and COUNTS is a CSV file of live objects, with the columns "type" and "count", and
// for --heap perhaps "batch".
data Options {
  module: cli.File,
  counts: cli.File,
  write: Bool,  // save the changes, and don't just report them
  heap: Bool,  // count the bytes that Go's allocator hands out
  min_saving: Minimum = Minimum { bytes: 0 },  // drop the changes that are worth less
  exclude: List<Text>,  // edit nothing in or below this folder, given from the module's root
  os: Text = "linux",  // the GOOS that the module is built for
  arch: Text = "amd64",  // the GOARCH that it's built for
  tags: Text = "",  // build tags, with commas between them
}

Options is cli.Cli {
  module as "MODULE",
  counts as "COUNTS",
  write as "-w --write",
  min_saving as "--min-saving BYTES",
  exclude as "--exclude FOLDER",
  os as "--os OS",
  arch as "--arch ARCH",
  tags as "--tags TAGS"
}

fn open_checker(options: Options) -> Checker {
  go_root = settings.path("GOROOT") else "/usr/local/go"
  module_cache = settings.path("GOMODCACHE")
    else settings.path("GOPATH/pkg/mod")
    else settings.path("HOME/go/pkg/mod")
    else fail settings.invalid("GOMODCACHE", "it isn't set, and nor is GOPATH or HOME")

  tags = options.tags.split(',').map(tag => copy tag.trim())
  target = Target { os: options.os, arch: options.arch, tags }
  Checker.open(target, grants.readable(go_root), grants.readable(module_cache))
}

// Nothing is saved without --write.
claim before workspace.save(_, _, _, _) {
  any cli.read<Options>(_, _, _, _, _) returned options { options.write }
}

// The files that are saved are the ones that were checked, against the ones that they replace.
claim before workspace.save(_, _, sources, changes) {
  any plan.plan(survey, _) returned outcomes { is_checked(sources, survey, outcomes, changes) }
}

// So are the sizes that are reported, with or without --write.
claim before report.report(survey, outcomes, _, _) {
  any rewrite.prepare(_, sources, _, _) returned changes {
    is_checked(sources, survey, outcomes, changes)
  }
}

// The plan that's carried out has the pins for the excluded folders.
claim before rewrite.prepare(_, _, survey, outcomes) {
  is_pinned = any Exclusions.pinned(excluded, _) returned pinned {
    is_as_asked(excluded) and pinned == survey
  }

  is_pinned and any plan.plan(planned, _) returned made { planned == survey and made == outcomes }
}

// No file is saved in one of them.
claim before workspace.save(_, _, _, changes) {
  any Exclusions.new(_, _) returned excluded {
    is_as_asked(excluded)
      and verify.are_outside(excluded, changes.repaired)
      and verify.are_outside(excluded, changes.reordered)
  }
}

// The savings that are reported come from those sizes and the table, and add up.
claim before report.report(survey, outcomes, saved, _) {
  saved.ranks(outcomes)
    and any counts.census_of(_, _, _) returned census { saved.adds_up(survey, outcomes, census) }
}

claim never uses files except [files.read, io.Folder.open_to_edit, io.Folder.lock, workspace.save]

spec fn is_checked(
  sources: [Source],
  survey: Survey,
  outcomes: [Outcome],
  changes: Rewrite,
) -> Bool {
  is_surveyed = any Checker.survey(_, files) returned found {
    files == sources and exclusions.only_adds_pins(found, survey)
  }

  is_surveyed and changes.is_confirmed(sources, survey, outcomes)
}

spec fn is_as_asked(excluded: Exclusions) -> Bool {
  any cli.read<Options>(_, _, _, _, _) returned options {
    any Exclusions.new(folders, _) returned made { folders == options.exclude and made == excluded }
  }
}

fn run(options: Options) {
  var checker = open_checker(options)
  counts_text = io.read_text(options.counts.path())
  checker.look_for(live_table.instance_names(counts_text))
  root = options.module.path()
  folder = if options.write { io.Folder.open_to_edit(root) } else { io.Folder.open_to_read(root) }
  _lock = folder.lock(shared: not options.write)
  sources = workspace.read_sources(folder, root)
  excluded = Exclusions.new(options.exclude, sources)
  survey = excluded.pinned(checker.survey(sources))
  verify.check_old_sizes(survey)
  census = counts.census_of(counts_text, survey, options.heap)
  outcomes = plan.plan(survey, pruning.dropped_changes(survey, census, options.min_saving))
  changes = rewrite.prepare(edit checker, sources, survey, outcomes)
  verify.check_untouched(excluded, changes.repaired)
  verify.check_untouched(excluded, changes.reordered)
  if options.write { workspace.save(folder, root, sources, changes) }

  saved = savings.savings_of(survey, outcomes, census)
  io.write_stdout(
    report.report(survey, outcomes, saved, census)
      + report.file_summary(survey, outcomes, changes, options.write)
  )
}

fn report_error(exit_code: u8, message: Str) -> u8 {
  io.print_error("padtrim: {message}")
  exit_code
}

fn main() -> u8 {
  options = cli.read<Options>("padtrim") catch e { return cli.report(e) }
  run(options) catch failure {
    return match failure {
      glue.LibraryError(e) => report_error(1, e.message)
      live_table.BadTable(e) => report_error(1, "{options.counts}: {e.message}")
      verify.BrokenPromise(e) => report_error(3, "nothing was changed, because {e.message}")
      BadFolder(e) => report_error(2, "--exclude \"{e.folder}\": {e.problem}")
      settings.Invalid(e) => report_error(2, "{e}")
      io.Error(e) => report_error(2, e.unquoted())
    }
  }

  0
}
