// SELLERS=name:token,… broker --listen HOST:PORT [--data DIR]
//
// Tells a shopper when one seller's listings add up to an affordable bundle from their wish list.
// README.md describes the protocol.
import cli
import net
import system
import tasks
import server/auth_throttle
import server/config
import server/listener
import server/saved_state
import ./ending_tickets
import ./garments
import ./hold_upkeep
import ./market { database }
import ./replies
import ./search
import ./search_scheduling
import ./seller
import ./shopper
import ./shopper_holds
import ./subscription
import ./talk
import ./turns

// A shop is only changed on a connection that gave its seller's token.
claim before seller.save(name, _) inside talk.handle_connection {
  any auth_throttle.verify_token_text(_, _, _) returned outcome { outcome == :valid(name) }
}

claim never uses saved_state.Database.change except [
  seller.save,
  shopper_holds.hold,
  shopper_holds.release,
  hold_upkeep.expire_in_shop,
  hold_upkeep.forget_endings,
  hold_upkeep.forget_expired,
]

// The last five of those need no token, so they have no way to a shop's listings or terms.
claim never uses market.Market.list except [seller.apply]
claim never uses market.Market.unlist except [seller.apply]
claim never uses market.Market.mark_sold except [seller.apply]
claim never uses market.Market.set_discounts except [seller.apply]
claim never uses market.Market.set_shipping except [seller.apply]
claim never uses market.Market.set_hold_time except [seller.apply]

// Nor can they give a hold more time.
claim never uses market.Market.extend except [seller.apply]

// A notice is only written after a review, or to withdraw an offer, and no review goes untold.
claim never uses replies.notice except [shopper.notify]
claim never uses shopper.notify except [shopper.Shopper.review, shopper.Shopper.withdraw_all]
claim never uses subscription.Subscription.review except [shopper.Shopper.review]

// Reading a shop is most of what a crowd costs this core, so it's only done in turn.
claim never uses search.find_candidates except [search_scheduling.search_in_turn]

data Options is cli.Cli {
  listen: net.Address,  // where shoppers and sellers connect
  data: cli.File?,      // the folder that holds the shops (data by default)
}

fn read_sellers() -> config.Tokens {
  sellers = config.tokens_from_env("SELLERS")

  // A seller's name is a word in the lines that the broker sends.
  if not sellers.names().all(name => garments.is_word(name, 32)) {
    fail config.exit_error(2, "a name in SELLERS has to be 1 to 32 of a-z 0-9 - _ . /")
  }

  sellers
}

fn run_listener(address: net.Address, sellers: config.Tokens) {
  hold_upkeep.expire()  // Time ran on while the broker was down.
  has_listened = listener.serve(
    address.host,
    address.port,
    talk.options,
    port => Console.line("listening on {address.line_with_port(port)}"),
    connection => talk.handle_connection(edit connection, sellers),
    talk.send_goodbye,
    background: () => { _ = tasks.all(hold_upkeep.run, turns.hand_out) },
  )
  if not has_listened { tasks.quit(1) }
}

// The exit code is 2 for a bad setting, 3 if the data is in use, 4 if it's damaged, and 1 for any
// other failure.
fn main() {
  system.private_file_modes()  // so that this machine's other users can't read what it saves
  options = cli.read<Options>("broker")
  sellers = read_sellers()
  data: Path = options.data?.path() else "data"
  with saved_state.Store = database.open_in(data, saved_state.Options {}),
      ending_tickets.Tickets = ending_tickets.TicketList(),
      turns.Waiting = turns.Lanes() {
    database.upkeep().run(() => run_listener(options.listen, sellers))
  }
}
