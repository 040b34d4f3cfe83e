// Reads the files of `--fixed` and `--from`. They're like a plan, but may have -1 for no bay.
import ./hypergraph { Bay }

pub table Problem | message: LogLine {
  not_one_bay     | "expected just one bay's number, or -1"
  no_such_bay     | "bays are numbered from 0 to one less than --bays"
  extra_line      | "there are more lines than parts"
  ends_early      | "there are fewer lines than parts"
}

// No one line is at fault if there are too few.
pub data ParseError { line_number: Int?, problem: Problem }

pub fn parse(text: [u8], part_count: Int, bay_count: Int) -> List<Bay?> {
  require bay_count <= hypergraph.max_bays

  var bays = List<Bay?>(), line_number = 0
  for line in text.split('\n') {
    line_number += 1
    word = word_at(line, 0) else continue
    if bays.size == part_count { fail ParseError { line_number, problem: :extra_line } }
    if word_at(line, 1) is not none { fail ParseError { line_number, problem: :not_one_bay } }
    bays.push(read_bay(word, bay_count) catch problem { fail ParseError { line_number, problem } })
  }

  if bays.size != part_count { fail ParseError { line_number: none, problem: :ends_early } }
  bays
}

// Returns none if the line has ended by then, or a comment begins there.
fn word_at(line: [u8], index: Int) -> [u8]? {
  word = try line.words().get(index)
  if word[0] == '%' { none } else { word }
}

fn read_bay(word: [u8], bay_count: Int) -> Bay? {
  if word == "-1" { return none }
  bay = word.parse_digits(10) else fail Problem.not_one_bay
  if bay >= bay_count { fail Problem.no_such_bay }
  Bay(bay)
}
