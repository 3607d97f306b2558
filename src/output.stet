// All that a run writes: the report, and then the new folder of packs.
import error
import file_trees
import io
import system
import ./failure { Failure }
import ./rules { Approved }

// The folder appears whole or not at all, and never takes the place of another. The report is
// printed once the folder's name is known to be free, and before any pack is written.
pub fn save(out: Path, packs: [Approved], report: Str) {
  claim never uses files except [file_trees.save_tree_with, file_trees.TreeWriter.add_file]
  claim before file_trees.save_tree_with(to, given, _) { to == out and not given.replace_target }
  claim if succeeds {
    every each in packs {
      any file_trees.TreeWriter.add_file(_, name, _, _) returned _ {
        name == "{each.pack.language}.pack"
      }
    }
  }

  options = system.TreeOptions { max_total_bytes: Size.largest(), mode: 0o666 }
  file_trees.save_tree_with(out, options, (edit folder) => {
    print_report(report)
    for each in packs {
      folder.add_file("{each.pack.language}.pack", fill: add => add(each.pack.encode()))
    }
  }) catch error.Error(e) {
    fail Failure.unwritten(e.operator_message())
  }
}

pub fn print_report(report: Str) {
  io.write_stdout(report) catch e {
    fail Failure.unwritten("the report can't be printed, so no packs were written: {e}")
  }
}
