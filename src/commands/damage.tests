// A damaged file is refused before any of it comes out.
import server/scenarios { CommandResult, run_command }
import /src/in_memory
import /src/main { bowl, packed_pair, refusal, with_tool }

fn damaged() -> CommandResult {
  refusal(1, "can't unpack the input: it's damaged or cut short")
}

// Flips a bit in the last byte before the checksum, so that all the earlier rows are sound.
fn expect_damage_is_found(command: Str, take packed: List<u8>) {
  packed[packed.size - 5] ^= 1
  with_tool(() => { expect run_command(command, input: packed) == damaged() })
}

test "a file that's damaged near its end gives no rows at all" with scenarios {
  expect_damage_is_found(each("unpack - -", "cut -"), in_memory.pack(bowl()))
}

test "damage to a job's last line keeps back even its first surface" with scenarios {
  (command, choice) = (each("unpack - -", "cut -", "info -"), each("", "--surface RB"))
  expect_damage_is_found("{command} {choice}", packed_pair())
}

test "with --unit too, damage is found before anything else" with scenarios {
  choice = each("", "--surface RB", "--surface RF")
  expect_damage_is_found("unpack - - {choice} --unit 0.001", packed_pair())
}

test "a lens that's cut short after its sides is refused" with scenarios {
  with_tool(() => {
    expect run_command("cut -", input: concat(["LENS", [1, 5, 0, 4, 0, 9, 0, 9, 0]])) == damaged()
  })
}
