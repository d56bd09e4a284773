// Keeps room for sellers. Anyone may be a shopper, and stay for good, so shoppers could otherwise
// fill the broker and keep a seller from reporting a sale.
import server/listener { EndReason }
import server/slots

// Serves a client who hasn't signed in, unless it would take a place that's kept for sellers. The
// listener itself makes way for a seller by ending a client who hasn't sent a line.
pub fn admit(options: listener.Options, serve: fn() fails EndReason) {
  places = options.effective_max_connections()
  limit = slots.Limit { name: "shoppers", max_per_key: places * 7 / 8 }
  slots.try_run(limit, "", () => serve()) else fail EndReason.full
}
