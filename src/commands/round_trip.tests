// Everything that's packed comes back exactly.
import server/scenarios { CommandResult, read_file_bytes, run_command }
import /src/in_memory
import /src/main { packed_pair, pair, raw_of, with_job, with_tool }
import /src/model
import /src/oval { Oval }
import /src/samples { Design }

test "a file comes back byte for byte" (surface: model.Surface) with scenarios {
  Oval { columns, rows, width, height } = surface.shape.oval()
  shape = "--columns {columns} --rows {rows} --oval-width {width} --oval-height {height}"
  with_tool(() => {
    expect run_command("pack - packed {shape}", input: raw_of(surface.grid())) == CommandResult {}
    expect read_file_bytes("packed") == in_memory.pack(surface.grid())
    expect run_command("unpack packed out") == CommandResult {}
    expect read_file_bytes("out") == raw_of(surface.grid())
  })
}

test "each sample is written, packed and restored" with scenarios {
  design = each(Design.all)
  with_tool(() => {
    expect run_command("sample {design.name} in --columns 250 --rows 150") == CommandResult {}
    expect run_command("pack in packed --columns 250 --rows 150") == CommandResult {}
    expect run_command("unpack packed out") == CommandResult {}
    expect read_file_bytes("out") == raw_of(samples.lens(design, model.inscribed(250, 150)))
  })
}

test "pack and sample take an oval that holds no point" with scenarios {
  shape = "--columns 4 --rows 4 --oval-width 1 --oval-height 1"
  with_tool(() => {
    expect run_command("sample toric in {shape}") == CommandResult {}
    expect run_command("pack in packed {shape}") == CommandResult {}
    expect run_command("unpack packed out") == CommandResult {}
    expect read_file_bytes("out") == read_file_bytes("in")
  })
}

test "a job file comes back byte for byte" with scenarios {
  source = each("pair.txt", "-")
  with_job(() => {
    expect run_command("pack-job {source} packed", input: pair) == CommandResult {}
    expect read_file_bytes("packed") == packed_pair()
    expect run_command("unpack packed -") == CommandResult { stdout: pair }
  })
}
