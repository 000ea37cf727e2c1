// The lemma that shows that a route keeps its entry's coordinate.

part of packing

pub proof fn routes_unpack<V: Plain>(packing: Packing, row: u32, column: u32, value: V) {
  require column < 1 << packing.column_bits

  spec (band, key) = (packing.route_of(row, column).0, packing.route_of(row, column).1)
  claim packing.is_key(key),
    identical(packing.unpack(Cell { row: band, column: key, value }), Cell { row, column, value })
}
