// How far one stage has come, and how fast.
import ./meter { Meter, Seconds, no_time }
import ./timeline { Span }
import ./work { Count, Openness, Work }

pub type Weight = Int where it >= 1

pub type Progress {
  pub readonly weight: Weight,
  pub readonly total: Work,
  pub readonly openness: Openness,
  pub readonly done: Work = Work {},
  pub readonly meter: Meter,
  pub readonly fraction: F64 = 0.0,  // It's held level if newer costs would make it smaller.
  span: Span? = none,  // From the start of its first timed work to the end of its latest.
  spare_units: Count = 0,  // The done units that were skipped when it expected no more items.
} where done.fits_in(total) and spare_units <= done.units
  claim not (@fraction < 0.0)

// Whether a stage is at least as far along as it was. A NaN passes, but is never shown.
pub spec fn Progress.follows(self, earlier: Progress) -> Bool {
  @weight == earlier.weight
    and @counts_in_fraction() == earlier.counts_in_fraction()
    and (@fraction >= earlier.fraction or @fraction.is_nan())
}

pub fn Progress.new(
  weight: Weight,
  total: Work,
  openness: Openness,
  stall_limit: Duration,
) -> Progress {
  Progress { weight, total, openness, meter: Meter(stall_limit) }
}

pub fn Progress.is_open(self) -> Bool { @openness is not :closed }

pub fn Progress.guess(self) -> Work? {
  if @openness is :open(guess) { guess } else { none }
}

fn Progress.standing_guess(self) -> Work? {
  guess = try @guess()
  if guess.items > @total.items { guess } else { none }
}

// Whether there's no telling how much more work will be found.
pub fn Progress.is_unbounded(self) -> Bool { @is_open() and @standing_guess() is none }

// The total that the estimates go by.
fn Progress.expected(self) -> Work {
  guess = @standing_guess() else return @total
  Work { items: guess.items, units: max(guess.units, @total.units) }
}

fn Progress.expects_more(self) -> Bool { @done.items < @expected().items }

// Items alone decide this, since a file may turn out to be smaller than it was declared to be.
pub fn Progress.is_caught_up(self) -> Bool { @done.items == @total.items }

pub fn Progress.is_finished(self) -> Bool { @is_caught_up() and not @is_open() }

pub fn Progress.counts_in_fraction(self) -> Bool { not @total.is_empty() or @is_open() }

pub fn Progress.left(self) -> Work {
  Work { items: @total.items - @done.items, units: @total.units - @done.units }
}

fn Progress.expected_left(self) -> Work {
  expected = @expected()
  Work { items: expected.items - @done.items, units: expected.units - @done.units }
}

// charged is the time that the work is taken to have needed.
pub fn Progress.advance(edit self, work: Work, charged: Span) {
  require not work.is_empty(), work.fits_in(@left()), charged.length() >= 0s

  claim @follows(old self)
  claim @meter.timed == old @meter.timed + charged.length()

  @meter.record(work, charged.length())
  @span = Span { start: @span?.start else charged.start, end: charged.end }
  @add_done(work)
}

pub fn Progress.advance_untimed(edit self, work: Work) {
  require not work.is_empty(), work.fits_in(@left())

  claim @follows(old self)

  // An overhead that's missed with a piece only matters if another item may have to pay it.
  if work.items > 0 or @may_have_next_item() { @meter.record_untimed(work) }
  @add_done(work)
}

// Whether an item may follow the one that's under way.
fn Progress.may_have_next_item(self) -> Bool {
  @left().items > 1 or (@is_open() and not @is_caught_up())
}

pub fn Progress.skip(edit self, work: Work) {
  require not work.is_empty(), work.fits_in(@left())

  claim @follows(old self)

  is_spare = not @expects_more()
  @add_done(work)
  if is_spare { @spare_units += work.units }
}

fn Progress.add_done(edit self, work: Work) {
  require not work.is_empty(), work.fits_in(@left())

  claim @follows(old self)

  @done = Work { items: @done.items + work.items, units: @done.units + work.units }
  @raise_fraction()
}

pub fn Progress.revise(edit self, total: Work) {
  require @done.fits_in(total)

  claim if @is_open() { @follows(old self) }

  @total = total
  if @is_open() { @raise_fraction() } else { @fraction = @least_fraction() }
}

pub fn Progress.set_openness(edit self, openness: Openness) {
  if openness == @openness { return }
  @openness = openness
  if not @is_unbounded() { @fraction = @least_fraction() }
}

fn Progress.raise_fraction(edit self) {
  if not @is_unbounded() { @fraction = max(@fraction, @least_fraction()) }
}

// This is the low end of what's likely, so that the fraction seldom has to wait for the work to
// catch up with it.
fn Progress.least_fraction(self) -> F64 {
  if @done.is_empty() { return 0.0 }  // A stage with no work starts from here if it's opened.
  if not @expects_more() { return 1.0 }
  whole = @expected()
  if @meter.least_part(@done, whole) is some(part) { return part }

  // Whatever the costs are, the truth lies between these two.
  items = F64(@done.items) / F64(whole.items)
  if whole.units == 0 { items } else { min(items, F64(@done.units) / F64(whole.units)) }
}

// A stage either predicts its own time, or rests on its weight until it can.
pub type StageTime = predicted(Prediction) | rests_on_weight

pub data Prediction {
  left: Seconds,
  whole: Seconds?,  // From its start to its end, or none if there's no telling what's done took.
}

pub fn Progress.stage_time(self, warm_up: Duration) -> StageTime {
  left = @predict_rest(warm_up) else return :rests_on_weight
  :predicted(Prediction { left, whole: @time_for_done().map(done => left.plus(done)) })
}

fn Progress.predict_rest(self, warm_up: Duration) -> Seconds? {
  if not @expects_more() { return no_time }
  if (try @span).length() < warm_up { return none }
  @meter.predict(@expected_left())
}

// Skipped work counts at what it would have cost, since the other stages may not skip any. Spare
// units of unknown cost are left out, or skipping them would lose a time that was known.
fn Progress.time_for_done(self) -> Seconds? {
  without_spare = Work { ..@done, units: @done.units - @spare_units }
  @meter.average_time(@done) else @meter.average_time(without_spare)
}

// The part of the stage's weight that's still to do. An unbounded stage's fraction isn't kept up to
// date, so this uses the one that closing would give.
pub fn Progress.part_left(self) -> F64 {
  1.0 - if @is_unbounded() { @least_fraction() } else { @fraction }
}

// How long the items that are left should take without their units, or none if it can't tell yet.
pub fn Progress.overhead_left(self, warm_up: Duration) -> Seconds? {
  if @meter.timed < warm_up { return none }
  @meter.predict(Work { items: @expected_left().items })
}
