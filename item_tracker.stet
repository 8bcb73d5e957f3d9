// Follows the item that a stage has under way, and turns its reports into samples.
//
// An item's overhead may be paid at either of its ends. So a sample has to have both of them, or
// neither, or it could hold an item without its overhead, or an overhead without its item.
import ./fit { Sample }
import ./work { Work }

// Reports arrive together if the later ones all come within this part of the gap before the first.
const together_divisor = 20

// A piece is a report of units alone. A report with items in it ends the item under way.
type ItemState =
  | not_begun
  | first_piece(Sample)
  | several_pieces(Sample, Sample)  // The first piece, and the sum of the later ones.
  | untimed_start(Sample?)          // The sum of any later pieces.

// What has been reported without being timed, since the latest timed report.
data Untimed {
  has_end: Bool = false,
  has_piece: Bool = false,  // Whether a piece came after any such end.
}

// Reports that arrive together. The first of them carries the time for all, so they stay together.
data Batch {
  slack: Duration = 0s,       // How soon the next report has to come, to be one of them.
  is_left_out: Bool = false,  // Whether one was left out, so that the rest would look free.
}

pub type ItemTracker {
  // Untimed work changes no estimate, so the state only takes it in with the next timed report.
  state: ItemState = :not_begun,
  untimed: Untimed = Untimed {},
  batch: Batch = Batch {},
  // The latest first piece that was timed, whatever has become of its item.
  pub readonly latest_first_piece: Sample? = none,
}
  claim @state.has_no_minus()
  claim if @latest_first_piece is some(piece) { piece.has_no_minus() }

// The samples that a timed report makes ready.
pub data Ready {
  leftover: Sample? = none,  // The later pieces of an earlier item, whose end went untimed.
  for_costs: Sample? = none,
  is_rest_of_batch: Bool = false,  // Whether for_costs has to stay with the sample before it.
  for_pace: Sample? = none,        // A later piece shows the pace before its item has ended.
}

pub fn ItemTracker.new() -> ItemTracker { ItemTracker {} }

// Whether an item was under way at the latest timed report.
pub fn ItemTracker.has_begun_item(self) -> Bool { @state is not :not_begun }

// The sum of the pieces after the first of the item under way. They have no overhead in them.
pub fn ItemTracker.later_pieces(self) -> Sample? {
  match @state {
    :not_begun | :first_piece(_) => none
    :several_pieces(_, later) => later
    :untimed_start(later) => later
  }
}

pub fn ItemTracker.add_untimed(edit self, work: Work) {
  if work.items > 0 { @untimed = Untimed { has_end: true } } else { @untimed.has_piece = true }
}

pub fn ItemTracker.add(edit self, work: Work, elapsed: Duration) -> Ready {
  require elapsed >= 0s

  claim result.has_no_minus()

  leftover = @take_in_untimed()
  is_together = @batch.add(elapsed)
  sample = Sample.of(work, elapsed)
  ready = if work.items > 0 {
    @add_end(sample, is_together)
  } else {
    @add_piece(sample, is_together)
  }

  if @state is :first_piece(piece) { @latest_first_piece = piece }
  Ready { ..ready, leftover }
}

// Returns what can be kept of the item under way, if its end went untimed.
fn ItemTracker.take_in_untimed(edit self) -> Sample? {
  Untimed { has_end, has_piece } = replace(edit @untimed, Untimed {})
  leftover = if has_end { @later_pieces() } else { none }
  if has_end { @state = :not_begun }
  if has_piece and @state is :not_begun { @state = :untimed_start(none) }
  leftover
}

// Returns false if the report begins a new batch.
fn Batch.add(edit self, elapsed: Duration) -> Bool {
  is_together = elapsed <= @slack
  @slack = max(@slack - elapsed, elapsed / together_divisor)
  if not is_together { @is_left_out = false }
  is_together
}

fn ItemTracker.add_end(edit self, end: Sample, is_together: Bool) -> Ready {
  proved require end.has_no_minus()

  match replace(edit @state, :not_begun) {
    :not_begun => if is_together { @rest_of_batch(end) } else { whole_item(end, Sample {}) }
    :first_piece(first) => whole_item(first.plus(end), Sample {})
    :several_pieces(first, later) => whole_item(first.plus(end), later)
    :untimed_start(later) => {
      @batch.is_left_out = true
      Ready { for_costs: later }
    }
  }
}

fn ItemTracker.add_piece(edit self, piece: Sample, is_together: Bool) -> Ready {
  proved require piece.has_no_minus()

  @state = match @state {
    // These units belong to an item that was reported just before them.
    :not_begun => if is_together { return @rest_of_batch(piece) } else { :first_piece(piece) }
    :first_piece(first) => if is_together {
      :first_piece(first.plus(piece))
    } else {
      // If the first piece came late, it may have taken some of the later ones' time.
      :several_pieces(first, Sample { ..piece, leeway: max(piece.leeway, first.leeway) })
    }
    :several_pieces(first, later) => :several_pieces(first, piece.plus(later))
    :untimed_start(later) => :untimed_start(piece.plus(later else Sample {}))
  }

  if @state is :first_piece(_) { Ready {} } else { Ready { for_pace: piece } }
}

fn whole_item(ends: Sample, later_pieces: Sample) -> Ready {
  Ready { for_costs: ends.plus(later_pieces), for_pace: ends }
}

fn ItemTracker.rest_of_batch(self, sample: Sample) -> Ready {
  if @batch.is_left_out { return Ready {} }
  Ready { for_costs: sample, is_rest_of_batch: true, for_pace: sample }
}

// The tracker as it stood after its latest timed report.
pub spec fn ItemTracker.as_last_timed(self) -> ItemTracker {
  ItemTracker { ..self, untimed: Untimed {} }
}

spec fn ItemState.has_no_minus(self) -> Bool {
  match self {
    :not_begun => true
    :first_piece(first) => first.has_no_minus()
    :several_pieces(first, later) => first.has_no_minus() and later.has_no_minus()
    :untimed_start(later) => if later is some(pieces) { pieces.has_no_minus() }
  }
}

pub spec fn Ready.has_no_minus(self) -> Bool {
  (if @leftover is some(sample) { sample.has_no_minus() })
    and (if @for_costs is some(sample) { sample.has_no_minus() })
    and if @for_pace is some(sample) { sample.has_no_minus() }
}
