// What readers lose by some blanks, which both searches try to keep low.

// Fields are compared in order, so a total is only blanked as a last resort.
pub data Loss { totals: Int = 0, value: Int = 0, cells: Int = 0 }
pub Loss is Ordered

pub fn Loss.of_figure(value: Int, is_total: Bool) -> Loss {
  Loss { totals: Int(is_total), value, cells: 1 }
}

pub fn Loss.plus(self, other: Loss) -> Loss {
  Loss { totals: @totals + other.totals, value: @value + other.value, cells: @cells + other.cells }
}

pub fn Loss.minus(self, other: Loss) -> Loss {
  Loss { totals: @totals - other.totals, value: @value - other.value, cells: @cells - other.cells }
}
