// Has shoppers use the core one at a time. Tasks run in the order that they were woken, so if a
// change set a whole crowd to work, every seller and every expiry would wait behind all of them.
// This way, they only wait for the one shopper whose turn it is.
import tasks
import ./market { Seller }

// How long the shoppers in one lane keep the core before the next lane has it. Counting turns
// wouldn't do, since a search takes a hundred times as long as light work.
const time_slice = 1ms

const joined = tasks.Notify.new()

pub type Job =
  | light_work  // seeing which shops have changed, or a request from a client with no wish list
  | sweep       // checking the offers that a shopper has
  | search      // reading one shop's listings

// The lanes share the core equally, so a crowd in one doesn't hold up another.
pub data Lane { job: Job, is_for_holders: Bool }

pub shared port Waiting = Lanes { join, lanes, call_next }

pub type Lanes { rotas: Map<Lane, Rota> = Map() }

pub fn Lanes.new() -> Lanes { Lanes {} }

// One lane's shoppers, in a line for each shop, or in a single line if their job isn't about one
// shop. The lines take turns, and no line is empty.
type Rota { order: Deque<Seller?> = Deque(), lines: Map<Seller?, Deque<tasks.Notify>> = Map() }

fn Lanes.join(edit self, lane: Lane, shop: Seller?, call: tasks.Notify) {
  edit rota = @rotas.get_or_insert(lane, Rota {})
  if not rota.lines.has(shop) { rota.order.push_back(shop) }
  rota.lines.get_or_insert(shop, Deque()).push_back(call)
  joined.wake_all()
}

// Returns the lanes that someone is waiting in.
fn Lanes.lanes(self) -> List<Lane> {
  @rotas.filter_map((lane, rota) => if rota.order.is_empty() { none } else { some(lane) })
}

// Wakes the lane's next shopper. Returns false if it has none.
fn Lanes.call_next(edit self, lane: Lane) -> Bool {
  edit rota = @rotas.get(lane) else return false
  shop = rota.order.pop_front() else return false
  edit line = rota.lines.get(shop) else panic("each shop in the order has a line")
  call = line.pop_front() else panic("no line is empty")
  if line.is_empty() { rota.lines.swap_remove(shop) } else { rota.order.push_back(shop) }
  call.wake_all()
  true
}

// Waits for a turn, which lasts until the caller's next wait. Returns false if it's canceled first.
// There's nothing to give back, so a shopper who hangs up or stops reading can't block a line.
pub fn wait(lane: Lane, shop: Seller? = none) -> Bool {
  call = tasks.Notify.new()
  Waiting.join(lane, shop, call)
  call.wait() is :woke
}

// Runs beside the listener.
pub fn hand_out() {
  while joined.wait_until(forever, () => not Waiting.lanes().is_empty()) {
    for lane in Waiting.lanes() {
      slice_end = Clock.monotonic() + time_slice
      while Clock.monotonic() < slice_end and Waiting.call_next(lane) {
        // That shopper runs now, and so does anyone else who's ready.
        if tasks.sleep(0s) is not :woke { return }
      }
    }
  }
}
