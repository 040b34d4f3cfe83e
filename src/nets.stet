// A hypergraph's nets, end to end in one array of words. Each has a head, with its size and weight,
// and then its pins. So looking one up misses the cache once, and a loop over all the pins doesn't
// have to branch where a net ends.
import parallel

pub type Part = u32

// A net is named by where its head is. Every net has a pin, so two billion pins leave room for it.
pub type Net = u32

// A head has its top bit set, which no part does. Then come 24 bits of weight and 7 of size, and
// each of those is all ones if the number doesn't fit.
pub const head_bit: u32 = 0x8000_0000
pub const long_size = 127
pub const heavy_weight = 0xff_ffff

// Every net has at least one pin, and its pins are in rising order with no repeats.
pub data Nets {
  words: List<u32> = [],
  count: Size = 0,
  // The weights that don't fit in their heads, each at half of its net's position.
  heavy_weights: List<Int> = [],
}

pub inline fn is_head(word: u32) -> Bool { word >= head_bit }

pub inline fn head_of(weight: Size, size: Size) -> u32 {
  head_bit | (u32(min(weight, heavy_weight)) << 7) | u32(min(size, long_size))
}

// These two give what a head has room for.
pub inline fn short_size(head: u32) -> Int { Int(head & long_size) }

pub inline fn light_weight(head: u32) -> Int { Int((head >> 7) & heavy_weight) }

pub fn Nets.new() -> Nets { Nets {} }

pub inline fn Nets.pin_count(self) -> Int { @words.size - @count }

pub inline fn Nets.size_of(self, net: Int) -> Int {
  size = short_size(@words[net])
  if size < long_size { size } else { @next_head(net + long_size) - net - 1 }
}

pub inline fn Nets.pins(self, net: Int) -> [Part] { @words[net + 1..net + 1 + @size_of(net)] }

pub inline fn Nets.weight(self, net: Int) -> Int {
  weight = light_weight(@words[net])
  if weight < heavy_weight { weight } else { @heavy_weights[net / 2] }
}

// Returns the first net that begins at this word or later, or else the number of words.
pub simd fn Nets.next_head(self, from: Int) -> Int {
  require from >= 0
  claim min(from, @words.size) <= result <= @words.size
  claim every at in from..result { not is_head(@words[at]) }
  claim result == @words.size or is_head(@words[result])

  for at in from..@words.size {
    if is_head(@words[at]) { return at }
  }

  @words.size
}

// Cuts the words between nets, into shares whose heads are within share_size words of their starts.
pub fn Nets.bounds(self, share_size: Int) -> List<Int> {
  count = @words.size.ceil_div(share_size)
  for share in 0..count { @words.prefetch(share * share_size) }

  var bounds: List<Int> = [0], end = 0
  for share in 1..=count {
    if share * share_size <= end { continue }
    end = @next_head(share * share_size)
    bounds.push(end)
  }

  bounds.dedup()
  bounds
}

// Visits each net from `first` up to `end`, with its pins.
pub inline fn Nets.each_in(self, first: Int, end: Int, visit: fn(Net, [Part])) {
  var net = first
  while net < end {
    pins = @pins(net)
    visit(Net(net), pins)
    net += 1 + pins.size
  }
}

pub inline fn Nets.each(self, visit: fn(Net, [Part])) { @each_in(0, @words.size, visit) }

pub fn Nets.add(edit self, weight: Int, pins: [Part]) {
  require weight >= 0, pins.size > 0, every i in 1..pins.size { pins[i - 1] < pins[i] }

  net = @words.size
  @words.push(head_of(0, pins.size))
  @words.extend(pins)
  @count += 1
  @set_weight(net, weight)
}

pub inline fn Nets.set_weight(edit self, net: Int, weight: Int) {
  require weight >= 0

  @words[net] = head_of(min(weight, heavy_weight), short_size(@words[net]))
  if weight >= heavy_weight { @set_heavy_weight(net, weight) }
}

fn Nets.set_heavy_weight(edit self, net: Int, weight: Int) {
  @heavy_weights.grow_to(net / 2 + 1, 0)
  @heavy_weights[net / 2] = weight
}

pub fn Nets.joined(pieces: [Nets]) -> Nets {
  var bounds: List<Int> = [0]
  for index, piece in pieces { bounds.push(bounds[index] + piece.words.size) }

  var words = List.filled(bounds[pieces.size], u32(0))
  parallel.parts(edit words, bounds, (index, edit part) => part.copy_from(pieces[index].words))

  var whole = Nets { words, count: pieces.sum(piece => Int(piece.count)) }
  for index, piece in pieces {
    if piece.heavy_weights.is_empty() { continue }
    piece.each((net, _) => whole.set_weight(bounds[index] + net, piece.weight(net)))
  }

  whole
}

// Puts a net's pins in the form that `Nets.add` needs.
pub fn sort_and_dedup(edit pins: List<Part>) {
  pins.sort()
  pins.dedup()
}
