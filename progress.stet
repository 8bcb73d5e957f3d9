// How far one stage has come.
import ./work { Work }

pub type Weight = Int where it >= 1

pub type Progress { pub readonly weight: Weight, pub readonly total: Work, pub readonly done: Work }
  where done.fits_in(total)

pub fn Progress.new(weight: Weight, total: Work) -> Progress {
  Progress { weight, total, done: Work {} }
}

// Items alone decide this, since a file may turn out to be smaller than it was declared to be.
pub fn Progress.is_finished(self) -> Bool { @done.items == @total.items }

pub fn Progress.left(self) -> Work {
  Work { items: @total.items - @done.items, units: @total.units - @done.units }
}

pub fn Progress.advance(edit self, work: Work) {
  require work.fits_in(@left())

  @done = Work { items: @done.items + work.items, units: @done.units + work.units }
}

pub fn Progress.revise(edit self, total: Work) {
  require @done.fits_in(total)

  @total = total
}
