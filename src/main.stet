// gate --listen HOST:PORT [--data DIR]
//
// Tells a campground's gate cameras which cars to admit. README.md describes the protocol.
// CAMERA_TOKENS, OFFICE_TOKENS and STAFF_TOKENS each hold a list of name:token pairs.
import cli
import cores
import net
import system
import tasks
import server/listener
import server/mailbox
import server/saved_state
import ./access
import ./backlog { Backlog }
import ./desk { Desk }
import ./exits { Exits }
import ./forgetting
import ./gate { Gate }
import ./lanes
import ./passes { Passes }
import ./recorder
import ./reservations { Reservations }
import ./state { State, database }
import ./talk

// There's no way around the functions whose claims say when these may be called.
claim never uses Gate.enter except [recorder.record]
claim never uses Gate.leave except [recorder.record]
claim never uses Gate.withdraw_entry except [recorder.record]
claim never uses Gate.clear except [desk.run]
claim never uses Gate.issue_pass except [desk.run]
claim never uses Gate.revoke_pass except [desk.run]
claim never uses Reservations.forget except [forgetting.forget]
claim never uses Passes.forget except [forgetting.forget]
claim never uses Exits.forget except [forgetting.forget]
claim never uses forgetting.forget except [desk.run]
claim never uses State.rules except [desk.run, recorder.record]
claim never uses desk.run except [desk.answer]
claim never uses desk.answer except [desk.serve]
claim never uses mailbox.call except [desk.ask]
claim never uses desk.ask except [talk.run]
claim never uses talk.run except [talk.respond]
claim never uses talk.respond except [talk.handle_connection]
claim never uses listener.Connection.send except [talk.send]
claim never uses lanes.submit except [talk.respond]
claim never uses Backlog.add except [lanes.submit]
claim never uses Backlog.collect except [lanes.submit]
claim never uses Backlog.next except [recorder.run]
claim never uses recorder.record except [recorder.run]
claim never uses Backlog.finish except [recorder.record]

data Options is cli.Cli {
  listen: net.Address,  // where cameras, the office and staff connect
  data: cli.File?,      // the folder for the gate's saved data (data by default)
}

fn serve(address: net.Address, tokens: access.Tokens) {
  // A disk that hangs stops every task on the core that uses it, and cars wait for this one.
  claim never uses saved_state.Store
  claim never uses files

  has_listened = listener.serve(
    address.host,
    address.port,
    talk.options,
    port => Console.line("listening on {address.line_with_port(port)}"),
    connection => talk.handle_connection(edit connection, tokens),
    talk.send_goodbye,
  )
  if not has_listened { tasks.quit(1) }
  Backlog.close()
  Desk.close()
}

fn keep_records() { _ = tasks.all(recorder.run, desk.serve) }

fn run_gate(take jobs: backlog.Jobs) {
  system.private_file_modes()  // so that this machine's other users can't read guests' plates
  options = cli.read<Options>("gate")
  tokens = access.tokens_from_env()
  folder: Path = options.data?.path() else "data"
  with saved_state.Store = database.open_in(folder), Backlog = take jobs, Desk = mailbox.new() {
    // The store's upkeep stays on core 0, which is main's own.
    database.upkeep().run(() => {
      cores.each(2, core => if core == 0 { keep_records() } else { serve(options.listen, tokens) })
    })
  }
}

// The exit code is 2 for a bad setting, 3 if the data is in use, 4 if it's damaged, and 1 for any
// other failure.
fn main() { run_gate(backlog.new()) }
