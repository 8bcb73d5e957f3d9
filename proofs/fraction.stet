// Why a job's fraction never goes back: rounding can't reverse the order of two sums, so a mean of
// the stages' fractions grows with each of them.
part of forecast

spec fn is_in_order(less: F64, more: F64) -> Bool { 0.0 <= less <= more or more.is_nan() }

proof fn sum_grows(less: F64, more: F64, weight: F64, before: F64, after: F64) {
  require is_in_order(less, more), is_in_order(before, after), 1.0 <= weight <= 1e19

  claim is_in_order(less + weight * before, more + weight * after)

  if not more.is_nan() and not after.is_nan() {
    prove 0.0 <= weight * before <= weight * after
    prove less + weight * before <= more + weight * before
    prove more + weight * before <= more + weight * after
  }
}

pub proof fn share_grows(
  before: [MapEntry<Text, Progress>],
  after: [MapEntry<Text, Progress>],
  less: F64,
  more: F64,
  whole: F64,
) {
  require before.size == after.size,
    every i in 0..after.size { after[i].value.follows(before[i].value) }
  require is_in_order(less, more), has_no_minus(whole)

  claim not (share_done(after, more, whole) < share_done(before, less, whole))

  if before.size == 0 { return }
  earlier = before[0].value
  later = after[0].value
  if not earlier.counts_in_fraction() {
    share_grows(before[1..], after[1..], less, more, whole)
  } else {
    weight = F64(earlier.weight)
    sum_grows(less, more, weight, earlier.fraction, later.fraction)
    share_grows(
      before[1..],
      after[1..],
      less + weight * earlier.fraction,
      more + weight * later.fraction,
      whole + weight,
    )
  }
}
