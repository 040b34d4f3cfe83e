// Random choices that depend only on a seed and on what's being chosen, so that any thread can make
// them, in any order.

// This is the output function of SplitMix64.
pub inline fn mix(seed: u64, number: Int) -> u64 {
  var bits = seed +% (u64.wrap(number) +% 1) *% 0x9e37_79b9_7f4a_7c15
  bits = (bits ^ (bits >> 30)) *% 0xbf58_476d_1ce4_e5b9
  bits = (bits ^ (bits >> 27)) *% 0x94d0_49bb_1331_11eb
  bits ^ (bits >> 31)
}

// These are the reference generator's first two numbers for this seed.
expect mix(0, 0) == 0xe220_a839_7b1d_cdaf and mix(0, 1) == 0x6e78_9e6a_a1b9_65f4
