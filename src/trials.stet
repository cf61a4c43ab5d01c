// The cases that are before the Court. Nothing here knows who is under a hat.
import server/store
import ./calendar { Time }
import ./hats { Hat }
import ./promises { Promise }

const hours_to_trial = 4

// Trials are told apart by their terms, which never change.
pub data Trial { accuser: Hat, accused: Hat, due: Time }

pub fn Trial.new(accuser: Hat, accused: Hat, now: Time) -> Trial {
  Trial { accuser, accused, due: now + hours_to_trial }
}

// A summons is owed to the Constable, so only another trial's appointment can repeat this one.
pub fn Trial.appointment(self) -> Promise {
  creditor: Hat = if @accused is :wig { :crown } else { :wig }
  Promise { debtor: @accused, creditor, duty: :appointment(:court), due: @due }
}

pub type Trials { pub readonly pending: List<Trial> = [] }

pub Trials is store.Row

pub fn Trials.new() -> Trials { Trials {} }

pub fn Trials.is_awaited_by(self, hat: Hat) -> Bool { @pending.any(it => it.accused == hat) }

pub fn Trials.add(edit self, trial: Trial) { @pending.push(trial) }
