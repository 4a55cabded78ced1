// A damaged file is refused before any of it comes out.
import server/scenarios { run_command }
import /src/in_memory
import /src/main { bowl, packed_pair, refusal, with_job, with_tool }

test "a file that's damaged near its end gives no rows at all" with scenarios {
  var damaged = in_memory.pack(bowl())
  damaged[damaged.size - 5] ^= 1
  command = each("unpack - -", "cut -")
  with_tool(() => {
    expect run_command(command, input: damaged)
      == refusal(1, "can't unpack the input: it's damaged or cut short")
  })
}

test "damage to a job's last line keeps back even its first surface" with scenarios {
  var damaged = packed_pair()
  damaged[damaged.size - 5] ^= 1
  (command, choice) = (each("unpack - -", "cut -", "info -"), each("", "--surface RB"))
  with_job(() => {
    expect run_command("{command} {choice}", input: damaged)
      == refusal(1, "can't unpack the input: it's damaged or cut short")
  })
}

test "with --unit too, damage is found before anything else" with scenarios {
  var damaged = packed_pair()
  damaged[damaged.size - 5] ^= 1
  choice = each("", "--surface RB", "--surface RF")
  with_tool(() => {
    expect run_command("unpack - - {choice} --unit 0.001", input: damaged)
      == refusal(1, "can't unpack the input: it's damaged or cut short")
  })
}
