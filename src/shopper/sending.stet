// Sends a shopper the lines that they didn't ask for, each as soon as it's known.
part of shopper

// Something may have sold since the proposal was made, so this reads the market again. Nothing may
// wait between that read and the send.
fn Shopper.review(edit self, edit connection: Connection, seller: Seller, proposal: List<Pick>?) {
  claim any Subscription.review(_, _, name, given) returned _ {
    name == seller and given == proposal
  }

  // What's sent is true of the market that was just read.
  claim before Connection.send(_, bytes) {
    last Database<Market>.state returned market
      and last Subscription.review returned some(notice)
      and bytes == replies.line_of(notice)
      and notice.seller() == seller
      and if notice is :offer(offer) | :repair(offer) {
        offers.is_true(offer, market, old @subscription.wanted)
      }
  }

  // Only that one send can wait, so no other task has changed the market since.
  claim notify.calls.size <= 1
  claim never uses tasks except [Database.state, notify]
  claim never uses Timer except [notify]
  claim never uses network except [notify]

  // The shopper is told of any change to their offer, and one that they still have is true.
  claim if succeeds
      and @subscription.offered.get(seller) != (old @subscription.offered).get(seller) {
    notify returned _
  }

  claim if @subscription.offered.get(seller) is some(offer) {
    last Database<Market>.state returned market
      and offers.is_true(offer, market, @subscription.wanted)
  }

  if @subscription.review(database.state(), seller, proposal) is some(notice) {
    notify(edit connection, notice)
  }
}

// A notice isn't held back to go with later ones, since it could be out of date by then.
fn notify(edit connection: Connection, notice: Notice) {
  claim before Connection.send(_, bytes) {
    bytes == replies.line_of(notice) and not Connection.send called and not Connection.flush called
  }

  claim if succeeds { Connection.send returned _ and Connection.flush returned _ }
  claim never uses tasks except [Connection.send, Connection.flush, Connection.mark_idle]
  claim never uses Timer except [Connection.send, Connection.flush]
  claim never uses network except [Connection.send, Connection.flush]

  connection.send(replies.notice(notice))
  connection.flush()
  connection.mark_idle()
}

fn Shopper.withdraw_all(self, edit connection: Connection) {
  claim before notify(_, notice) { notice is :withdraw(_) }
  claim if succeeds {
    every seller, _ in @subscription.offered { notify(notice: :withdraw(seller)) returned _ }
  }

  for seller, _ in @subscription.offered { notify(edit connection, :withdraw(seller)) }
}

fn Shopper.report_endings(edit self, edit connection: Connection) {
  ended = ending_tickets.take_endings(edit @holds, database.state())
  if ended.is_empty() { return }
  connection.send(replies.endings(ended))
  connection.flush()
  connection.mark_idle()
}
