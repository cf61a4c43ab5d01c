// The cases that are before the Court. Nothing here knows who is under a hat.
import server/store
import ./calendar { Time }
import ./grudges { Grudges }
import ./hats { Hat }
import ./promises { Promise, Promises }

const hours_to_trial = 4
const hours_of_disgrace_if_present = 6
const hours_of_disgrace_if_absent = 12

// Trials are told apart by their terms, which never change.
pub data Trial { accuser: Hat, accused: Hat, due: Time }

pub fn Trial.new(accuser: Hat, accused: Hat, now: Time) -> Trial {
  Trial { accuser, accused, due: now + hours_to_trial }
}

// A summons is owed to the Constable, so only another trial's appointment can repeat this one.
pub fn Trial.appointment(self) -> Promise {
  creditor: Hat = if @accused is :wig { :crown } else { :wig }
  Promise { debtor: @accused, creditor, duty: :appointment(:court), due: @due }
}

// `until` is when the disgrace ends.
pub type Verdict = acquitted | guilty(until: Time)

// Call this once the trial's bell has kept and broken its promises.
pub fn Trial.verdict(self, grudges: Grudges, promises: Promises) -> Verdict {
  if grudges.between(@accuser, @accused) is none { return :acquitted }
  is_present = promises.kept.has(@appointment())
  :guilty(
    @due + if is_present { hours_of_disgrace_if_present } else { hours_of_disgrace_if_absent }
  )
}

pub type Trials { pub readonly pending: List<Trial> = [] }

pub Trials is store.Row

pub fn Trials.new() -> Trials { Trials {} }

pub fn Trials.is_awaited_by(self, hat: Hat) -> Bool { @pending.any(it => it.accused == hat) }

pub spec fn Trials.is_due(self, hat: Hat, now: Int) -> Bool {
  @pending.any(it => it.accused == hat and it.due <= now)
}

pub spec fn Trials.are_all_after(self, now: Int) -> Bool {
  every trial in @pending { now < trial.due }
}

pub spec fn Trials.are_of_different_hats(self) -> Bool {
  every hat: Hat { @pending.count(it => it.accused == hat) <= 1 }
}

pub fn Trials.add(edit self, trial: Trial) { @pending.push(trial) }

// Removes and returns the trials whose hour has come, in the order of the accused hats.
pub fn Trials.call(edit self, now: Time) -> List<Trial> {
  claim @pending == (old @pending).filter(it => now < it.due)
  claim every trial: Trial {
    result.count(it => it == trial)
      == if trial.due <= now { (old @pending).count(it => it == trial) } else { 0 }
  }

  called = @pending.filter(it => it.due <= now)
  @pending.retain(it => now < it.due)
  called.sorted_by(it => Int(it.accused))
}
