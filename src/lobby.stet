// Which players have a connection open. Unlike the town, this isn't saved.
import ./names { Name }

pub shared port Lobby = Seats { take_seat, release, is_seated }

// However a connection ends, its seat is dropped, and so released.
pub unique type Seat { id: Int } cleanup Lobby.release(id)

pub type Seats { names: Map<Int, Name> = Map(), last_id: Int = 0 }

pub fn Seats.new() -> Seats { Seats {} }

pub fn Seats.take_seat(edit self, name: Name) -> Seat {
  @last_id += 1
  @names[@last_id] = name
  Seat { id: @last_id }
}

pub fn Seats.release(edit self, id: Int) { @names.swap_remove(id) }

pub fn Seats.is_seated(self, name: Name) -> Bool { @names.any((_, seated) => seated == name) }
