// A file that changes while it's being packed is refused, or packed as one version.
import sim
import server/scenarios { CommandResult, read_file_bytes, run_command, write_file }
import /src/grid { Grid }
import /src/in_memory
import /src/main { bowl, pair, raw_of, refusal, with_job, with_tool }
import /src/model

// A command, without its operands, and the file that it reads.
data Packing { command: Text, input: Text }

const bowl_packing = Packing { command: "pack --columns 20 --rows 12", input: "bowl.raw" }
const pair_packing = Packing { command: "pack-job", input: "pair.txt" }

// How a command ended, and the file that it left.
data Outcome { ended: CommandResult, output: List<u8>? }

fn packed_as(lens: Grid) -> Outcome {
  Outcome { ended: CommandResult {}, output: in_memory.pack(lens) }
}

fn Packing.refused(self) -> Outcome {
  Outcome { ended: refusal(2, "\"{@input}\": it has changed since it was read"), output: none }
}

fn Packing.run(self, output: Str) -> Outcome {
  Outcome { ended: run_command("{@command} {@input} {output}"), output: read_file_bytes(output) }
}

// No command gets as far as the last of these, so they cover every moment of a run.
const last_operation = 30

type FileOperation = Int where 1 <= it <= last_operation

fn Packing.run_while_rewritten(
  self,
  output: Str,
  changed: [u8],
  operation: FileOperation,
) -> Outcome {
  (outcome, rewrite) = sim.pause_at_file_operation(
    operation,
    1m,
    () => @run(output),
    _ => write_file("{@input}", changed),
  )

  if operation == last_operation { expect rewrite is none }
  outcome
}

fn Packing.expect_refused_or_as_before_or_after(
  self,
  changed: [u8],
  operation: FileOperation,
  is_piped: Bool = false,
) {
  outputs = if is_piped { ["-", "-", "-"] } else { ["before", "during", "after"] }
  before = @run(outputs[0])
  during = @run_while_rewritten(outputs[1], changed, operation)
  after = @run(outputs[2])
  expect [@refused(), before, after].has(during)
}

test "a raw file that's rewritten while it's packed is refused, or packed as one lens"
    with scenarios {
  other = Grid.filled_by(bowl().oval, (x, y) => i32((x * 7 + y).pow(3) % 1009))
  operation = each(1..=last_operation)
  with_tool(() => {
    outcome = bowl_packing.run_while_rewritten("out", raw_of(other), operation)
    expect [bowl_packing.refused(), packed_as(bowl()), packed_as(other)].has(outcome)
  })
}

test "a larger lens that's copied over a raw file is never packed in part" with scenarios {
  larger = Grid.filled_by(model.inscribed(30, 16), (x, y) => i32(2 * x * x + y * y))
  operation = each(1..=last_operation)
  with_tool(() => {
    outcome = bowl_packing.run_while_rewritten("out", raw_of(larger), operation)
    if outcome.ended.exit_code == 0 {
      expect outcome == packed_as(bowl())
    } else {
      expect outcome.output is none
    }
  })
}

// The bowl's raw file has 960 bytes. A rewrite keeps some of them, and fills up to its new size.
data Rewrite { kept: BowlBytes, size_change: BowlBytes, filler: u8 }

type BowlBytes = Int where 0 <= it <= 960

test "however and whenever a raw file changes, pack refuses it, or acts as just before or after" (
  rewrite: Rewrite,
  operation: FileOperation,
  is_piped: Bool,
) with scenarios {
  var changed = raw_of(bowl())
  size = changed.size + each(-1, 0, 1) * rewrite.size_change
  changed.truncate(min(rewrite.kept, size))
  changed.grow_to(size, rewrite.filler)
  with_tool(() => bowl_packing.expect_refused_or_as_before_or_after(changed, operation, is_piped))
}

test "however and whenever a job file changes, it's refused, or packed as just before or after"
    with scenarios {
  changed = each(pair.replace("0.6", "0.5"), "{pair}\nmore", "{pair[..70]}")
  operation = each(1..=last_operation)
  with_job(() => pair_packing.expect_refused_or_as_before_or_after(changed, operation))
}
