// A simulated cutter, which takes rows from a buffer that the unpacker fills.
//
// The cutter starts once the buffer is full, and then wants a row at a steady pace. The unpacker
// works whenever the buffer has room. Time is simulated, so a long cut is judged at once.

pub type RowTime = Duration where it > 0s, "has to be more than 0"
pub type BufferRows = Int where it >= 1

pub data Cutter { row_time: RowTime, buffer_rows: BufferRows }

// When a row was ready, when the cutter wanted it, and when it took it.
data Delivery { ready: Duration, due: Duration, taken: Duration }

// `work` has how long each row takes to unpack.
fn Cutter.simulate(self, work: [Duration]) -> List<Delivery> {
  var due = work.first_items(@buffer_rows).sum(), ready = 0s
  var deliveries = List<Delivery>()
  for y, duration in work {
    has_room = if y < @buffer_rows { 0s } else { deliveries[y - @buffer_rows].taken }
    ready = max(ready, has_room) + duration
    taken = max(ready, due)
    deliveries.push(Delivery { ready, due, taken })
    due = taken + @row_time
  }

  deliveries
}

pub data Verdict { stayed_ahead: Bool, report: Text }

pub fn Cutter.judge(self, work: [Duration]) -> Verdict {
  require not work.is_empty()

  deliveries = @simulate(work)
  late = deliveries.filter(row => row.ready > row.due)
  refills = deliveries[min(@buffer_rows, deliveries.size)..]
  outcome = if not late.is_empty() {
    waited = late.sum(row => row.ready - row.due)
    "fell behind: the cutter waited {waited} for {late.size.with_noun("row", "rows")}"
  } else if refills.map(row => row.due - row.ready).min() is some(lead) {
    "stayed ahead by at least {lead}"
  } else {
    "stayed ahead: the whole lens fit in the buffer"
  }

  report = """
    unpacked {work.size.with_noun("row", "rows")} in {work.sum()}
    the cutter started after {deliveries[0].taken}, and wanted a row every {@row_time}
    {outcome}

    """

  Verdict { stayed_ahead: late.is_empty(), report }
}
