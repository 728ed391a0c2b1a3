// together --listen HOST:PORT --links FILE [--quota BYTES]
//
// Shares upload capacity among groups of files, so that each group's files finish together.
// README.md describes the settings and the protocol.

import cli
import net
import system
import tasks
import server/listener
import server/saved_state
import server/saved_state_disk
import ./credits { Credits }
import ./inquiries
import ./job
import ./pacer
import ./planner
import ./round
import ./setup { Setup }
import ./state { database }
import ./sweeper
import ./talk
import ./transfer
import ./warehouse

// Only a round issues credit, and only the pacer runs one.
claim never uses credits.Ledger.issue except [round.run]
claim never uses round.run except [pacer.run]

// Only a warehouse's own connection gives a booked file a description.
claim never uses transfer.Transfer.describe except [state.save_readies]
claim never uses state.save_readies except [warehouse.receive_readies]

// Only its READY lines put a copy in doubt.
claim never uses inquiries.Inquiries.doubt except [warehouse.receive_readies]

// Only a planner's request changes a job's limit.
claim never uses job.Job.change_limit except [state.State.change_limit]
claim never uses state.State.change_limit except [planner.serve]

// Every change goes through one function, which keeps its failure from ending the server.
claim never uses saved_state.Database.change except [state.commit]

data Options {
  listen: net.Address,      // where planners and warehouses connect
  links: cli.File,          // a JSON file with the interval and each link's limit
  quota: Size = 100 << 30,  // the most bytes that one planner's jobs may hold
}

Options is cli.Cli { listen as "--listen", links as "--links" }

// The server still starts, so that planners can fetch and delete their jobs.
fn warn_if_overfull(setup: Setup) {
  taken = database.state().slots_taken()
  if taken <= setup.max_slots { return }
  Log.line(
    "warning: the saved jobs and files number {taken}, but the memory limit only fits {setup.max_slots}. New jobs get server_full, and these may get no credit. Delete some, or raise STET_MEMORY"
  )
}

fn serve(address: net.Address, setup: Setup) {
  warn_if_overfull(setup)

  // The server still starts on a full disk, so that planners can fetch and delete their jobs.
  outage = database.state().outage()
  var is_charged = true
  outage.charge() catch e {
    Log.line("can't add the outage to jobs' accounts yet: {e}")
    is_charged = false
  }

  has_listened = listener.serve(
    address.host,
    address.port,
    talk.options,
    port => Console.line("listening on {address.line_with_port(port)}"),
    connection => talk.handle_connection(edit connection, setup),
    talk.send_goodbye,
    background: () => {
      _ = tasks.all(() => {
        if not is_charged { pacer.charge_when_possible(outage, setup.links) }
        pacer.run(setup.links)
      }, sweeper.run)
    },
  )
  if not has_listened { tasks.quit(1) }
}

// The exit code is 2 for a bad setting, 3 if the data is in use, 4 if it's damaged, and 1 for any
// other failure.
fn main() {
  system.private_file_modes()
  options = cli.read<Options>("together")
  loaded = setup.load(options.links.path(), options.quota)
  with saved_state.Store = saved_state_disk.open(database), Credits = credits.new() {
    database.upkeep().run(() => serve(options.listen, loaded))
  }
}
