// Reads the files of request counts, and adds their lines to the traffic.
import cli
import io
import ./address
import ./mirror { Mirror }
import ./traffic { Traffic }

pub table BadLine | message: LogLine {
  no_count        | "expected a count and then an address, as in \"12 /latest/app.tar\""
  too_many        | "the counts add up to more than 2^63 - 1"
}

pub data BadCounts { source: LogLine, line_number: Int, problem: BadLine }

BadCounts is Shown {
  fn text(self) -> LogLine { "line {@line_number} of {@source}: {@problem.message}" }
}

// Fails if a file can't be opened. None is left open, since there may be more than Linux allows. A
// pipe isn't tried, since closing it would cut its writer off.
pub fn try_opening(files: [cli.FileOrDash]) {
  for file in files {
    path = file.path() else continue
    if io.stat(path)?.kind is none | some(:file | :folder) { _ = io.reader(path) }
  }
}

pub fn read_counts(files: [cli.FileOrDash], mirror: Mirror, edit traffic: Traffic) {
  // Standard input is read once, however often it's named.
  var sources = List<Path?>(), has_stdin = false
  for file in files {
    if file.path() is none and replace(edit has_stdin, true) { continue }
    sources.push(file.path())
  }

  for path in sources {
    source: LogLine = match path {
      _ if sources.size == 1 => "the counts"
      some(file) => "{file}"
      none => "standard input"
    }

    var line_number = 0
    io.reader_or_stdin(path).each_line(line => {
      line_number += 1
      add_line(edit traffic, mirror, line) catch problem {
        fail BadCounts { source, line_number, problem }
      }
    })
  }
}

// Takes a line such as "  12 /latest/app.tar", which is what `uniq -c` prints. Anyone can put
// nonsense in a log, so an address that makes no sense is counted as elsewhere, and isn't an error.
pub fn add_line(edit traffic: Traffic, mirror: Mirror, line: [u8]) {
  text = line.trim()
  if text.is_empty() or text.starts_with("#") { return }

  count_end = text.find_where(byte => byte.is_space()) else text.size
  digits = text[..count_end]
  if not digits.all(byte => byte.is_digit()) { fail BadLine.no_count }
  count = digits.to_int() else fail BadLine.too_many
  if not traffic.has_room_for(count) { fail BadLine.too_many }
  traffic.tally(mirror, address.parse_logged(text[count_end..]), count)
}
