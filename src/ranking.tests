import ./plain/heaps

fn drained(take ranking: Ranking) -> List<Part> {
  var parts = List<Part>()
  while ranking.first() is some(entry) {
    parts.push(entry.part)
    ranking.pop()
  }

  parts
}

// These orders were recorded from the heap that earlier releases used. Plans depend on them.
test "equal gains come out in the order that they always have" {
  entries = List.filled_by(12, part => Entry { gain: part * part % 3, part: Part(part) })
  expect drained(Ranking(entries)) == [1, 7, 8, 11, 10, 4, 2, 5, 3, 9, 0, 6]

  var pushed = Ranking([])
  for entry in entries { pushed.push(entry) }
  expect drained(pushed) == [1, 4, 7, 8, 11, 10, 2, 5, 3, 9, 0, 6]

  var replaced = Ranking(entries)
  for part in 12..18 {
    replaced.replace_first(Entry { gain: part % 2, part: Part(part) })
  }

  expect drained(replaced) == [17, 10, 11, 2, 5, 12, 3, 14, 6, 0, 16, 9]
}

type FewGains = Int where -1 <= it <= 2
type Step = push(FewGains) | replace_first(FewGains) | pop

test "a ranking has its highest gain first, and breaks ties as the plain version does" (
  gains: List<FewGains>,
  steps: List<Step>,
) {
  var plain = List.filled_by(gains.size, part => (Int(gains[part]), part))
  var ranking = Ranking(plain.map(((gain, part)) => Entry { gain, part: Part(part) }))
  plain = heaps.arranged(plain)
  for index, step in steps {
    part = gains.size + index
    match step {
      :push(gain) => {
        ranking.push(Entry { gain, part: Part(part) })
        heaps.push(edit plain, (gain, part))
      }
      :replace_first(gain) => if not plain.is_empty() {
        ranking.replace_first(Entry { gain, part: Part(part) })
        heaps.replace_first(edit plain, (gain, part))
      }
      :pop => {
        ranking.pop()
        if not plain.is_empty() { heaps.pop(edit plain) }
      }
    }

    expect ranking.entries.map(entry => (entry.gain, Int(entry.part))) == plain
    expect ranking.first()?.gain == plain.map(entry => entry.0).max()
  }
}
