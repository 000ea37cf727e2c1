// A cube of eight-node bricks, `side` of them each way, for the tests and the benchmark.
import random

pub fn node_count(side: Int) -> Int { (side + 1).pow(3) }

// The nodes at a brick's corners. Node i is called names[i].
pub fn corners(brick: Int, side: Int, names: [u32]) -> [u32; 8] {
  (x, y, z) = (brick % side, brick / side % side, brick / side / side)
  var nodes = [u32(0); 8]
  for k in 0..8 {
    nodes[k] = names[((z + k / 4) * (side + 1) + y + k / 2 % 2) * (side + 1) + x + k % 2]
  }

  nodes
}

pub fn names_in_order(count: Int) -> List<u32> { List.filled_by(count, node => u32(node)) }

pub fn shuffled_names(count: Int) -> List<u32> {
  var rng = random.new(1), names = names_in_order(count)
  rng.shuffle(edit names)
  names
}
