// The commands that pack: `pack` and `pack-job`.
part of main

// A smaller grid is packed sooner than other threads can start and help.
const min_parallel_points = 1 << 19

type WrongSize { oval: Oval }

WrongSize is Shown {
  fn text(self) -> LogLine {
    size = grid.raw_size(@oval)
    "the input isn't the {size} bytes that {@oval.columns} by {@oval.rows} points take"
  }
}

fn pack(input: Path?, output: Path?, oval: Oval) {
  raw = open_raw(input, oval)
  if oval.columns * oval.rows < min_parallel_points { processors.at_most(1) }

  // Other processors can write to a file as the codes are made, but not to a pipe.
  if output is some(path) and is_file_or_free(path) {
    file_changes.save_by_writer(path, (edit out) => {
      out = pack_into(raw, oval, out.take(), (edit writer, bytes) => writer.add(bytes))
    })
  } else {
    packed = pack_into(raw, oval, List<u8>(), (edit list, bytes) => list.extend(bytes))
    io.save_or_print(output, add => add(packed))
  }
}

fn open_raw(input: Path?, oval: Oval) -> Input {
  size = grid.raw_size(oval)
  raw = Input.open(input, max_bytes: size) catch io.Error { reason: :too_large, .. } {
    fail WrongSize { oval }
  }

  if raw.size() != size { fail WrongSize { oval } }
  raw
}

// Any trouble with the path is left for the save to report.
fn is_file_or_free(path: Path) -> Bool {
  found = io.stat_no_follow(path) catch io.Error(_) { return false }
  found?.kind is none | some(:file)
}

fn pack_into<S: Owned>(
  raw: Input,
  oval: Oval,
  take sink: S,
  add: concurrent fn(edit S, [u8]) fails io.Error,
) -> S {
  match raw {
    :memory(bytes) => packer.pack_from_memory(oval, bytes, sink, add)
    :file(watched) => {
      shares = packer.shares_for(oval)
      filled = packer.pack(
        oval,
        shares,
        (at, edit into) => watched.fill(at, edit into),
        sink,
        add,
      ) catch Changed(_) {
        fail watched.changed()
      }

      // The packer notices if its readings differ. They don't if a rewrite is waiting halfway
      // through.
      watched.check_stat()
      filled
    }
  }
}

fn pack_job(input: Path?, output: Path?, size: OvalSize) {
  // Nothing is written until the whole job has been accepted.
  claim before io.save_or_print(_, _) { job_packer.pack returned _ }

  packed = match take Input.open(input) {
    :file(watched) => pack_job_file(watched, size)
    :memory(text) => job_packer.pack(text, size.oval_width, size.oval_height)
  }

  io.save_or_print(output, add => add(packed))
}

fn pack_job_file(watched: WatchedFile, size: OvalSize) -> List<u8> {
  text = watched.file.read_all()
  packed = job_packer.pack(text, size.oval_width, size.oval_height) catch fault {
    // Text that was read in the middle of a rewrite may have a fault that neither version has.
    watched.check_still_holds(text)
    fail fault
  }

  watched.check_still_holds(text)
  packed
}
