// A file that changes while it's being packed is refused, or packed as one version.
import sim
import server/scenarios { CommandResult, read_file_bytes, run_command, write_file }
import /src/grid { Grid }
import /src/in_memory
import /src/main { bowl, pair, raw_of, refusal, with_job, with_tool }
import /src/model

// Returns how the command ended, and the file that it left.
fn pack_bowl(output: Str) -> (CommandResult, List<u8>?) {
  (run_command("pack bowl.raw {output} --columns 20 --rows 12"), read_file_bytes(output))
}

fn pack_pair(output: Str) -> (CommandResult, List<u8>?) {
  (run_command("pack-job pair.txt {output}"), read_file_bytes(output))
}

test "a raw file that's rewritten while it's packed is refused, or packed as one lens"
    with scenarios {
  other = Grid.filled_by(bowl().oval, (x, y) => i32((x * 7 + y).pow(3) % 1009))
  operation = each(1..=30)
  with_tool(() => {
    (outcome, rewrite) = sim.pause_at_file_operation(
      operation,
      1m,
      () => run_command("pack bowl.raw out --columns 20 --rows 12"),
      _ => write_file("bowl.raw", raw_of(other)),
    )

    if operation == 30 { expect rewrite is none }
    if outcome.exit_code == 0 {
      expect [bowl(), other].any(lens => read_file_bytes("out") == in_memory.pack(lens))
    } else {
      expect outcome == refusal(2, "\"bowl.raw\": it has changed since it was read")
      expect read_file_bytes("out") is none
    }
  })
}

test "a larger lens that's copied over a raw file is never packed in part" with scenarios {
  larger = Grid.filled_by(model.inscribed(30, 16), (x, y) => i32(2 * x * x + y * y))
  operation = each(1..=30)
  with_tool(() => {
    (outcome, _) = sim.pause_at_file_operation(
      operation,
      1m,
      () => run_command("pack bowl.raw out --columns 20 --rows 12"),
      _ => write_file("bowl.raw", raw_of(larger)),
    )

    if outcome.exit_code == 0 {
      expect read_file_bytes("out") == in_memory.pack(bowl())
    } else {
      expect read_file_bytes("out") is none
    }
  })
}

// The bowl's raw file has 960 bytes. A rewrite keeps some of them, and fills up to its new size.
data Rewrite { kept: BowlBytes, size_change: BowlBytes, filler: u8 }

type BowlBytes = Int where 0 <= it <= 960
type FileOperation = Int where 1 <= it <= 30

test "however and whenever a raw file changes, pack refuses it, or acts as just before or after" (
  rewrite: Rewrite,
  operation: FileOperation,
  is_piped: Bool,
) with scenarios {
  var changed = raw_of(bowl())
  size = changed.size + each(-1, 0, 1) * rewrite.size_change
  changed.truncate(min(rewrite.kept, size))
  changed.grow_to(size, rewrite.filler)
  with_tool(() => {
    before = pack_bowl(if is_piped { "-" } else { "before" })
    (during, _) = sim.pause_at_file_operation(
      operation,
      1m,
      () => pack_bowl(if is_piped { "-" } else { "during" }),
      _ => write_file("bowl.raw", changed),
    )

    after = pack_bowl(if is_piped { "-" } else { "after" })
    if during != before and during != after {
      expect during.0 == refusal(2, "\"bowl.raw\": it has changed since it was read")
      expect during.1 is none
    }
  })
}

test "however and whenever a job file changes, it's refused, or packed as just before or after"
    with scenarios {
  changed = each(pair.replace("0.6", "0.5"), "{pair}\nmore", "{pair[..70]}")
  operation = each(1..=30)
  with_job(() => {
    before = pack_pair("before")
    (during, rewrite) = sim.pause_at_file_operation(
      operation,
      1m,
      () => pack_pair("during"),
      _ => write_file("pair.txt", changed),
    )

    if operation == 30 { expect rewrite is none }
    if during != before and during != pack_pair("after") {
      expect during.0 == refusal(2, "\"pair.txt\": it has changed since it was read")
      expect during.1 is none
    }
  })
}
