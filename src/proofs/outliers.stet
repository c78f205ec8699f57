// Shows that the search through sorted values follows the rule, which knows no order.
part of outliers

// The new starts are in order, begin at the least value, and don't pass the greatest.
spec fn adds_starts(before: [F64], after: [F64], sorted: [F64]) -> Bool {
  before.size <= after.size
    and every at in 0..before.size { identical(after[at], before[at]) }
    and (after.size == before.size) == sorted.is_empty()
    and (sorted.is_empty() or after[before.size] == sorted[0])
    and every j in before.size..after.size {
      after[j].is_finite()
        and sorted[0] <= after[j] <= sorted[sorted.size - 1]
        and every i in before.size..j { after[i] <= after[j] }
    }
}

spec fn span_at(sorted: [F64], start: Int, size: Int) -> F64 {
  require 0 <= start, 0 < size, start + size <= sorted.size

  sorted[start + size - 1] - sorted[start]
}

spec fn is_wide_gap(gap: F64, scale: F64, passed: F64) -> Bool {
  gap > 3.0 * scale and gap > passed / 2.0
}

proof fn narrowest_is_core(sorted: [F64], from: Int, size: Int) {
  require is_rising(sorted), 0 <= from, 0 < size, from + size <= sorted.size
  require 3 * (size - 1) < 2 * sorted.size <= 3 * size
  require every start in 0..sorted.size - size + 1 {
    span_at(sorted, from, size) <= span_at(sorted, start, size)
  }

  claim is_core(sorted, sorted[from], sorted[from + size - 1])

  window_is_counted(sorted, from, from + size, sorted[from], sorted[from + size - 1])
  prove every low in sorted {
    every high in sorted {
      if has_two_thirds(sorted, low, high) { span_at(sorted, from, size) <= high - low }
    }
  } by {
    start = sorted.find_where(value => low <= value) else 0
    count_is_within(sorted, start, min(start + size - 1, sorted.size), low, high)
    prove start + size <= sorted.size and low <= sorted[start] and sorted[start + size - 1] <= high
    prove span_at(sorted, start, size) <= high - sorted[start] <= high - low
  }
}

proof fn window_is_counted(values: [F64], from: Int, to: Int, low: F64, high: F64) {
  require 0 <= from <= to <= values.size, every at in from..to { low <= values[at] <= high }
  claim values.count(value => low <= value <= high) >= to - from
}

proof fn count_is_within(values: [F64], from: Int, to: Int, low: F64, high: F64) {
  require 0 <= from <= to <= values.size
  claim if (every at, value in values { from <= at < to or not low <= value <= high }) {
    values.count(value => low <= value <= high) <= to - from
  }
}

proof fn bulk_is_fair(
  sorted: [F64],
  resolution: F64,
  from: Int,
  to: Int,
  low: Int,
  high: Int,
  at: Int,
) {
  require is_rising(sorted), 0 <= low <= from < to <= high <= sorted.size, 0 <= at < sorted.size
  require is_core(sorted, sorted[from], sorted[to - 1])

  spec scale = max(sorted[to - 1] - sorted[from], resolution)

  require every i in low + 1..from + 1 {
    not is_wide_gap(sorted[i] - sorted[i - 1], scale, sorted[to - 1] - sorted[i])
  }

  require every i in to..high {
    not is_wide_gap(sorted[i] - sorted[i - 1], scale, sorted[i - 1] - sorted[from])
  }

  require low == 0
    or is_wide_gap(sorted[low] - sorted[low - 1], scale, sorted[to - 1] - sorted[low])
  require high == sorted.size
    or is_wide_gap(sorted[high] - sorted[high - 1], scale, sorted[high - 1] - sorted[from])

  claim is_fair(sorted, resolution, sorted[at], not low <= at < high)

  if at < low {
    // A wide gap is between two different values. Saying so shortens the search.
    wide_gap_is_real(sorted[low - 1], sorted[low], sorted[from], sorted[to - 1], resolution)
    prove is_gap(sorted, sorted[low - 1], sorted[low])
    prove is_cut_off(sorted, resolution, sorted[from], sorted[to - 1], sorted[at])
  } else if at >= high {
    // The same, above the core.
    wide_gap_is_real(sorted[high - 1], sorted[high], sorted[from], sorted[to - 1], resolution)
    prove is_gap(sorted, sorted[high - 1], sorted[high])
    prove is_cut_off(sorted, resolution, sorted[from], sorted[to - 1], sorted[at])
  } else {
    prove every below in sorted {
      every above in sorted {
        if is_gap(sorted, below, above) {
          not cuts_off(below, above, resolution, sorted[from], sorted[to - 1], sorted[at])
        }
      }
    } by {
      i = sorted.find_where(value => above <= value) else 0
      prove 0 < i and sorted[i - 1] == below and sorted[i] == above
      prove above - below == sorted[i] - sorted[i - 1]
      if sorted[to - 1] <= below and above <= sorted[at] {
        prove to <= i < high
        prove below - sorted[from] == sorted[i - 1] - sorted[from]
        prove not is_wide_gap(above - below, scale, below - sorted[from])
      }

      if sorted[at] <= below and above <= sorted[from] {
        prove low < i <= from
        prove sorted[to - 1] - above == sorted[to - 1] - sorted[i]
        prove not is_wide_gap(above - below, scale, sorted[to - 1] - above)
      }
    }

    // So no gap parts this value from the core.
    prove not is_cut_off(sorted, resolution, sorted[from], sorted[to - 1], sorted[at])
  }
}

proof fn order_is_ignored(
  sorted: [F64],
  values: [F64],
  resolution: F64,
  value: F64,
  is_outlier: Bool,
) {
  require is_permutation(sorted, values), is_fair(sorted, resolution, value, is_outlier)
  claim is_fair(values, resolution, value, is_outlier)

  prove every low in sorted {
    every high in sorted {
      if is_core(sorted, low, high)
          and is_cut_off(sorted, resolution, low, high, value) == is_outlier {
        is_fair(values, resolution, value, is_outlier)
      }
    }
  } by {
    prove is_core(values, low, high)
    stays_cut_off(sorted, values, resolution, low, high, value)
    stays_cut_off(values, sorted, resolution, low, high, value)
  }
}

proof fn bulk_is_norm(sorted: [F64], values: [F64], usual: Bulk, norm: Norm) {
  require is_permutation(sorted, values), is_rising(sorted)
  require 0 <= usual.from <= usual.core_from < usual.core_to <= usual.to <= sorted.size
  require usual.from == 0 or sorted[usual.from - 1] < sorted[usual.from]
  require usual.to == sorted.size or sorted[usual.to - 1] < sorted[usual.to]
  require identical(norm.low, sorted[usual.from]), identical(norm.high, sorted[usual.to - 1])
  require identical(norm.core_low, sorted[usual.core_from])
  require identical(norm.core_high, sorted[usual.core_to - 1])
  require is_core(sorted, norm.core_low, norm.core_high)
  require every at, value in sorted {
    is_fair(sorted, norm.resolution, value, not usual.from <= at < usual.to)
  }

  claim is_norm_of(norm, values, norm.resolution)

  prove is_core(values, norm.core_low, norm.core_high)
  prove every at, value in sorted {
    (usual.from <= at < usual.to) == (norm.low <= value <= norm.high)
  }

  prove every value in sorted {
    is_fair(values, norm.resolution, value, not norm.low <= value <= norm.high)
  } by {
    order_is_ignored(sorted, values, norm.resolution, value, not norm.low <= value <= norm.high)
  }
}

spec fn keeps_order(norm: Norm, lower: F64, higher: F64) -> Bool {
  if lower <= higher {
    (norm.is_too_low(lower) or not norm.is_too_low(higher))
      and (norm.is_too_high(higher) or not norm.is_too_high(lower))
  }
}

proof fn further_is_distant_too(norm: Norm, lower: F64, higher: F64) {
  require lower.is_finite(), higher.is_finite()
  claim keeps_order(norm, lower, higher)

  if lower <= higher {
    prove norm.low - higher <= norm.low - lower
    prove lower - norm.high <= higher - norm.high
  }
}

proof fn stays_cut_off(
  values: [F64],
  reordered: [F64],
  resolution: F64,
  low: F64,
  high: F64,
  value: F64,
) {
  require is_permutation(values, reordered)
  claim if is_cut_off(values, resolution, low, high, value) {
    is_cut_off(reordered, resolution, low, high, value)
  }

  prove every below in values {
    every above in values {
      if is_gap(values, below, above) and cuts_off(below, above, resolution, low, high, value) {
        is_cut_off(reordered, resolution, low, high, value)
      }
    }
  } by {
    prove is_gap(reordered, below, above)
  }
}

proof fn wide_gap_is_real(below: F64, above: F64, low: F64, high: F64, resolution: F64) {
  require below.is_finite(), above.is_finite(), low.is_finite(), high.is_finite(), low <= high
  claim if above - below > 3.0 * max(high - low, resolution) { below < above }
}

proof fn stray_is_cut_off(values: [F64], resolution: F64, low: F64, high: F64, stray: F64) {
  require values.size >= 3, values.all(value => value.is_finite())
  require values.count_of(low) > 0,
    values.count_of(high) > 0,
    values.count_of(stray) > 0,
    low <= high
  require values.count(value => low <= value <= high) == values.size - 1
  require stray - high > 3.0 * max(high - low, resolution)
    or low - stray > 3.0 * max(high - low, resolution)
  claim not is_fair(values, resolution, stray, false)

  count_of_identical(values, low)
  count_of_identical(values, high)
  count_of_identical(values, stray)
  wide_gap_is_real(high, stray, low, high, resolution)
  wide_gap_is_real(stray, low, low, high, resolution)
  only_one_is_outside(values, low, high)
  prove every value in values { low <= value <= high or value == stray }
  prove every from in values {
    every to in values {
      if is_core(values, from, to) { is_cut_off(values, resolution, from, to, stray) }
    }
  } by {
    prove to - from <= high - low

    core_leaves_stray_out(resolution, low, high, stray, from, to)
    if high < stray { prove is_gap(values, high, stray) } else { prove is_gap(values, stray, low) }
  }
}

proof fn only_one_is_outside(values: [F64], low: F64, high: F64) {
  claim every j in 0..values.size {
    every i in 0..j {
      low <= values[i] <= high
        or low <= values[j] <= high
        or values.count(value => low <= value <= high) < values.size - 1
    }
  }
}

proof fn core_leaves_stray_out(
  resolution: F64,
  low: F64,
  high: F64,
  stray: F64,
  from: F64,
  to: F64,
) {
  require low.is_finite(), high.is_finite(), stray.is_finite(), low <= high
  require low <= from <= high or from == stray, low <= to <= high or to == stray
  require from <= high, low <= to, from <= to, to - from <= high - low
  claim if stray - high > 3.0 * max(high - low, resolution) {
    cuts_off(high, stray, resolution, from, to, stray)
  }

  claim if low - stray > 3.0 * max(high - low, resolution) {
    cuts_off(stray, low, resolution, from, to, stray)
  }

  if not resolution.is_nan() {
    prove 0.0 <= high - low <= 3.0 * max(high - low, resolution)
    prove 3.0 * max(to - from, resolution) <= 3.0 * max(high - low, resolution)
  }

  if stray - high > 3.0 * max(high - low, resolution) {
    prove high < stray
    prove to != stray or stray - high <= stray - from <= to - from
    prove (high - from) / 2.0 <= high - from <= high - low
  }

  if low - stray > 3.0 * max(high - low, resolution) {
    prove stray < low
    prove from != stray or low - stray <= to - stray <= to - from
    prove (to - low) / 2.0 <= to - low <= high - low
  }
}
