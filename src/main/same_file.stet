// Keeps a command's output and its messages out of its own input.
//
// Standard error may be closed at two moments: once `Input.open` has opened the input, and when
// `main` has a failure to report, since that may have come sooner.
part of main

type OutputIsInput {}

fn refuse_output_to_input(files: Files) {
  if are_one_file(files.input, files.output) { fail OutputIsInput {} }
}

// If standard error is the input, this closes it, and /dev/null takes its place. That also stops
// the runtime's own messages, such as for running out of memory.
fn keep_messages_out_of(input: Path?) {
  // Any trouble with the input's path is the command's to report.
  is_shared = are_one_file(input, "/dev/stderr") catch io.Error(_) { false }
  if not is_shared { return }

  // If it can't be closed, there's nowhere to say so.
  :ok(stream) = Exec.standard_stream(:error) else tasks.quit(2)
  _ = stream.into_owner()
}

// The shell may have redirected either stream. A terminal or a socket can be both without harm.
fn are_one_file(input: Path?, output: Path?) -> Bool {
  from = io.stat(input else "/dev/stdin") else return false
  to = io.stat(output else "/dev/stdout") else return false
  from.is_same_file(to) and not (from.kind is :char_device | :socket)
}
