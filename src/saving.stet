// Saves the results, unless that would replace an input or another of the researcher's files.
import io
import ./failure { Failure, cannot_start, write_failure }
import ./options { Options }
import ./results { Output, Results, mended_name }

fn path_in(folder: Path, name: Str) -> Path { "{folder}/{name}" }

fn refuse_to_overwrite(input: Path, names: [Text], folder: Path) {
  claim if succeeds {
    every name in names { io.is_same_file(input, path_in(folder, name)) returned false }
  }

  for name in names {
    if io.is_same_file(input, path_in(folder, name)) {
      message = "the result {name} would overwrite an input, so choose another --out"
      fail Failure { exit_code: cannot_start, message }
    }
  }
}

// Returns false if the path has a file that's neither empty nor begins with this line.
fn may_replace(path: Path, first_line: Str) -> Bool {
  // Reading a pipe would wait for its writer, and `io.save` refuses anything but a file.
  found = io.stat(path) else return true
  if found.kind is not :file { return true }

  var start = List<u8>()
  io.open(path).read_with(max_bytes: first_line.size + "\r\n".size, f: chunk => start.extend(chunk))
  start.is_empty() or start.utf8_lossy().lines()[0] == first_line
}

// mended.csv has the researcher's own headings, so it can't be told from a file of theirs.
fn refuse_to_replace_other_files(folder: Path) {
  claim if succeeds {
    every output: Output {
      may_replace(path_in(folder, output.file_name), output.first_line) returned true
    }
  }

  for output in Output.all {
    path = path_in(folder, output.file_name)
    is_replaceable = may_replace(path, output.first_line) catch e {
      fail Failure { exit_code: cannot_start, message: e.unquoted() }
    }

    if not is_replaceable {
      message = "{path.display()} isn't an earlier result, so move it or choose another --out"
      fail Failure { exit_code: cannot_start, message }
    }
  }
}

pub fn save_results(options: Options, results: Results) {
  // A file is only saved where none of the inputs was found.
  claim before io.save(path, _, _) {
    io.is_same_file(options.features.path(), path) returned false
      and io.is_same_file(options.pronunciations.path(), path) returned false
      and io.is_same_file(options.frequencies.path(), path) returned false
      and io.is_same_file(options.trials.path(), path) returned false
      and if options.spares is some(file) { io.is_same_file(file.path(), path) returned false }
  }

  // Apart from mended.csv, it's also only saved where `may_replace` allowed that result.
  claim before io.save(path, _, _) {
    path == path_in(options.out.path(), mended_name) or any output: Output {
      path == path_in(options.out.path(), output.file_name)
        and may_replace(path, output.first_line) returned true
    }
  }

  claim never uses files except [files.read, io.make_folders, io.lock, io.save]

  folder = options.out.path()
  names = results.file_names()
  _lock = {
    io.make_folders(folder)

    // Two runs that share a folder take turns, so that it doesn't end up with some files from each.
    lock = io.lock("{folder}/")
    refuse_to_overwrite(options.features.path(), names, folder)
    refuse_to_overwrite(options.pronunciations.path(), names, folder)
    refuse_to_overwrite(options.frequencies.path(), names, folder)
    refuse_to_overwrite(options.trials.path(), names, folder)
    if options.spares is some(file) { refuse_to_overwrite(file.path(), names, folder) }
    refuse_to_replace_other_files(folder)
    lock
  } catch io.Error(e) {
    fail write_failure("no results were written", e)
  }

  {
    for output in Output.all {
      io.save(path_in(folder, output.file_name), results.contents(output))
    }

    if results.mended is some(contents) { io.save(path_in(folder, mended_name), contents) }
  } catch e {
    fail write_failure("the results may be incomplete", e)
  }
}
