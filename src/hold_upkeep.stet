// The background work that expires holds, and forgets those that have ended. It needs no token, so
// it mustn't reach a shop's listings or terms.
import tasks
import ./ending_tickets
import ./market { change_even_when_full, database, Seller }

// A hold has to end within a second of its time, and that includes saving it and telling shoppers.
const round_interval = 250ms

// The rest wait for the next round, so that a backlog doesn't hold up a sale or an expiry.
const max_forgotten_at_once = 1_000

// Runs beside the listener. What can't be saved is tried again the next time. The store logs why,
// so the failures are dropped here, or they'd fill the log for as long as the disk fails.
pub fn run() {
  while tasks.sleep(round_interval) is :woke {
    expire()
    forget_endings() catch _ {}
    forget_expired() catch _ {}
  }
}

// Each shop has a change of its own, so that it's small enough for a broker that's short of room.
pub fn expire() {
  sellers = database.state().sellers_with_overdue_holds(Clock.now())
  _ = tasks.map(sellers, max_tasks: 64, seller => expire_in_shop(seller) catch _ {})
}

fn expire_in_shop(seller: Seller) {
  change_even_when_full((market, now) => market.expire_holds(seller, now))
}

fn forget_endings() {
  stints = ending_tickets.unawaited_endings(database.state())
  if stints.is_empty() { return }
  change_even_when_full((market, _) => market.forget_endings(stints))
}

fn forget_expired() {
  if not database.state().has_expired_to_forget(Clock.now()) { return }
  change_even_when_full((market, now) => market.forget_expired(now, max_forgotten_at_once))
}
