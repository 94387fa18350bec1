// The hall's whole state, and the changes that the dispatcher can make to it. There are no ports
// here, so the same changes always give the same hall.
import json { Json }
import unicode
import ./card { Card }
import ./terms { DayId, Figure, Since, WorkerId }
import ./worker { Profile, Worker }

pub type Hall { pub readonly workers: List<Worker> = [] }

pub type Change =
  | add_worker(profile: Profile, carried_over: Figure?)
  | edit_worker(worker: WorkerId, profile: Profile)

// The journal is a list of these, so a change must always mean what it meant when it was saved.
pub Change is Json { is_saved = true }

// Why a change can't be made.
pub type Refusal = no_such_entry | name_taken

pub fn Refusal.message(self) -> Text {
  match self {
    :no_such_entry => "There's no such entry."
    :name_taken => "Another worker has that name. Add an initial or a book number."
  }
}

pub fn Hall.new() -> Hall { Hall {} }

pub fn Hall.worker(self, id: WorkerId) -> read Worker { @workers[Int(id)] }

// Makes the change, or else fails with a Refusal.
pub fn Hall.apply(edit self, change: Change) {
  claim if fails { identical(self, old self) }

  match change {
    :add_worker(profile, carried_over) => @add_worker(profile, carried_over)
    :edit_worker(id, profile) => @edit_worker(id, profile)
  }
}

fn Hall.check_worker(self, id: WorkerId) {
  if not 0 <= Int(id) < @workers.size { fail Refusal.no_such_entry }
}

fn Hall.find_name(self, name: Str) -> WorkerId? {
  key = unicode.name_key(name)
  WorkerId(try @workers.find_where(worker => unicode.name_key(worker.profile.name) == key))
}

fn Hall.add_worker(edit self, profile: Profile, carried_over: Figure?) {
  if @find_name(profile.name) is not none { fail Refusal.name_taken }
  now = Since { turn: @workers.size, day: DayId(0) }
  @workers.push(Worker { profile, card: Card.new(carried_over else 0, now) })
}

fn Hall.edit_worker(edit self, id: WorkerId, profile: Profile) {
  @check_worker(id)
  if @find_name(profile.name) is some(other) and other != id { fail Refusal.name_taken }
  @workers[Int(id)].profile = profile
}
