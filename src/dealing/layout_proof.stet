// The lemma that shows that a band and a key keep their entry's coordinate.

part of layout

pub proof fn packing_loses_nothing<V: Plain>(layout: Layout, cell: Cell<V>) {
  require layout.suits([cell])
  claim layout.is_well_routed(layout.pack(cell)), identical(layout.unpack(layout.pack(cell)), cell)

  (bits, band) = (layout.packing.row_bits, layout.band_of(cell.row))
  prove identical([cell][0], cell)
  routes_unpack(layout.packing, u32(cell.row), u32(cell.column), cell.value)
  prove (layout.first_rows[band + 1] - 1) >> bits == layout.first_rows[band] >> bits
  prove cell.row >> bits == layout.first_rows[band] >> bits
}
