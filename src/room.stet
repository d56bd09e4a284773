// Keeps room for sellers. Anyone may be a shopper, and stay for good, so shoppers could otherwise
// fill the broker and keep a seller from reporting a sale.
import runtime
import server/listener { EndReason }
import server/slots

// How full memory may be, in percent. New shoppers are turned away first, so that the others still
// have room for new offers. At 75, the runtime starts to reset connections.
const mark_for_shoppers = 50
const mark_for_offers = 60

// Serves a client who hasn't signed in, unless it would take room that's kept for sellers. The
// listener itself makes way for a seller by ending a client who hasn't sent a line.
pub fn admit(options: listener.Options, serve: fn() fails EndReason) {
  if not has_memory(mark_for_shoppers) { fail EndReason.full }
  places = options.effective_max_connections()
  limit = slots.Limit { name: "shoppers", max_per_key: places * 7 / 8 }
  slots.try_run(limit, "", () => serve()) else fail EndReason.full
}

// A shopper may have an offer from every seller, so one who was admitted can still outgrow the
// room.
pub fn fits_another_offer() -> Bool { has_memory(mark_for_offers) }

fn has_memory(percent: Int) -> Bool {
  limit = runtime.read(:memory_limit) else return true
  used = runtime.read(:memory) else return true
  long_lived = runtime.read(:memory_long_lived) else return true
  mark = limit / 100 * percent

  // The shops alone may be over the mark, and some shoppers still have to be served. The broker's
  // own code and buffers don't count as long-lived, and take up to 4.6 MB.
  used <= mark or used - long_lived <= max(mark / 8, 5 << 20)
}
