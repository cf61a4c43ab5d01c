// Handles one player's connection.
import error
import net
import server/listener
import ./door
import ./screen

pub const options: listener.Options = listener.Options { shutdown_timeout: 4s, idle_timeout: 5m }

pub fn handle_connection(edit connection: listener.Connection) {
  serve(edit connection) catch error.Error(failure) {
    Log.line("can't save a change: {failure}")
    screen.show(edit connection, "The royal archive is in trouble, so that may not have happened.")
  }
}

fn serve(edit connection: listener.Connection) {
  pass = door.sign_in(edit connection) else return
  screen.show(edit connection, "Welcome to Brimstead, {pass.name}.")
}

pub fn send_goodbye(socket: net.Conn, reason: listener.EndReason) {
  goodbye = match reason {
    :full => "The road to Brimstead is jammed. Try again soon.\n"
    :draining => "The kingdom is closing for a while. Come back soon.\n"
    :idle => "You doze off, and are wheeled home in a barrow.\n"
    :too_long => "That line is too long.\n"
    :stopped(_) | :closed | :aborted => return
  }

  _ = Net.write(socket, goodbye)
}
