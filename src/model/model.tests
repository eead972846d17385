// A slow, plain model of the spec, which shares no code with the program. It writes out the table
// and the log that the program is then given, and its ledger says what should come of them.
import ./charts { Answers, Chart }
import ./entries { Entry, Registration }
import ./ledger { Ledger }
import ./lines { Line }
import ./pen { Pen }

pub type Model { pub readonly ledger: Ledger, pen: Pen, log: List<List<u8>> = [] }

// A sound log leaves out each line that would have had an error.
pub fn Model.new(
  answers: Answers,
  entries: [Entry],
  registrations: [Registration],
  seed: u64,
  is_sound: Bool = false,
) -> Model {
  var writer = Pen(seed)
  chart = Chart(answers, edit writer)
  var model = Model { ledger: Ledger { chart }, pen: writer }
  for index in 0..=entries.size {
    for registration in registrations {
      if Int(registration.after) % (entries.size + 1) != index { continue }

      model.add_line(is_sound, (_, edit pen) => lines.of_registration(registration, edit pen))
    }

    entry = entries.get(index) else break
    model.add_line(is_sound, (so_far, edit pen) => lines.of_entry(entry, so_far, edit pen))
  }

  model
}

fn Model.add_line(edit self, is_sound: Bool, write: fn(Ledger, edit Pen) -> Line) {
  before = copy self
  line = write(@ledger, edit @pen)
  @log.push(line.bytes)
  @ledger.judge(line.meaning)
  if is_sound and not @ledger.bad_lines.is_empty() { self = before }
}

pub fn Model.table_file(edit self) -> List<u8> { @ledger.chart.file(edit @pen) }

pub fn Model.log_file(edit self) -> List<u8> { @pen.file(@log) }

// The log with comments and blank lines added, and the number that each of its lines then has.
pub fn Model.padded_log_file(edit self) -> (List<u8>, List<Int>) {
  var padded = List<List<u8>>(), numbers = List<Int>()
  for line in @log {
    while @pen.below(3) == 0 { padded.push(@pen.line([]).into_bytes()) }
    padded.push(line)
    numbers.push(padded.size)
  }

  (@pen.file(padded), numbers)
}

// Most of the layers, in any order and with repeats, and now and then a line that may have none.
pub fn Model.draw_request(edit self) -> List<Int> {
  var asked = List<Int>()
  for line in @ledger.layer_lines() {
    for _ in 0..[0, 1, 1, 1, 1, 2][@pen.below(6)] { asked.insert(@pen.below(asked.size + 1), line) }
  }

  if asked.is_empty() or @pen.below(8) == 0 { asked.push(1 + @pen.below(@log.size + 1)) }
  asked
}
