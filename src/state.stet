// Everything that's saved, and the rules that each change to it has to follow.
import sha256
import server/saved_state
import server/store
import ./names { Name }

const max_players = 10_000

// Only the hash of a player's key is saved.
data Player { key_hash: [u8; 32] }

pub type State { players: store.Table<Name, Player> = store.Table(max_rows: max_players) }

pub State is store.Tables

pub const database = saved_state.Database<State>.new()

pub State is saved_state.Stored {
  fn rules(before: State, after: State, edit tx: saved_state.Tx) {
    keys_are_fixed = after.players.all_changes(
      before.players,
      (_, was, now) => was is none or was?.key_hash == now?.key_hash,
    )
    tx.guard_rule("a name always belongs to the same key", keys_are_fixed)
  }
}

// Proof that a connection speaks for a player. Only joining or showing the right key makes one.
pub type Pass { pub readonly name: Name }

pub table Turnaway | message: Str {
  name_taken       | "That name is taken. If it's yours, type: resume NAME KEY"
  register_full    | "The kingdom's register has no room for another name."
}

pub fn State.register(edit self, name: Name, key: Str) -> Pass {
  if @players.has(name) { fail Turnaway.name_taken }
  if @players.size() >= max_players { fail Turnaway.register_full }
  @players.insert(name, Player { key_hash: sha256.sha256(key) })
  Pass { name }
}

pub fn State.check_key(self, name: Name, key: Str) -> Pass? {
  player = try @players.get(name)
  if sha256.constant_time_eq(sha256.sha256(key), player.key_hash) { Pass { name } } else { none }
}
