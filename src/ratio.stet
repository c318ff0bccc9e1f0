// Fractions for claims. They follow the school rules and are never reduced, so that they share
// nothing with the arithmetic in fraction.stet that they judge.

pub spec data Ratio { top: Int, bottom: Int }

pub spec fn Ratio.plus(self, other: Ratio) -> Ratio {
  Ratio { top: @top * other.bottom + other.top * @bottom, bottom: @bottom * other.bottom }
}

pub spec fn Ratio.minus(self, other: Ratio) -> Ratio {
  Ratio { top: @top * other.bottom - other.top * @bottom, bottom: @bottom * other.bottom }
}

pub spec fn Ratio.times(self, other: Ratio) -> Ratio {
  Ratio { top: @top * other.top, bottom: @bottom * other.bottom }
}

pub spec fn Ratio.exceeds(self, other: Ratio) -> Bool { @top * other.bottom > other.top * @bottom }

pub spec fn Ratio.equals(self, other: Ratio) -> Bool {
  @bottom > 0 and other.bottom > 0 and @top * other.bottom == other.top * @bottom
}

// ## Equal ratios can stand in for each other

pub proof fn same_sum(a: Ratio, b: Ratio, a_top: Int, b_top: Int, bottom: Int) {
  require a.equals(Ratio { top: a_top, bottom }), b.equals(Ratio { top: b_top, bottom })
  claim a.plus(b).equals(Ratio { top: a_top + b_top, bottom })
  claim a.minus(b).equals(Ratio { top: a_top - b_top, bottom })
}

pub proof fn same_difference(a: Ratio, b: Ratio, taken: Ratio) {
  require a.equals(b), taken.bottom > 0
  claim a.minus(taken).equals(b.minus(taken))
}

pub proof fn same_order(a: Ratio, b: Ratio, a_top: Int, b_top: Int, bottom: Int) {
  require a.equals(Ratio { top: a_top, bottom }), b.equals(Ratio { top: b_top, bottom })
  claim a.exceeds(b) == (a_top > b_top) and b.exceeds(a) == (b_top > a_top)
}
