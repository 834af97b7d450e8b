// The orders that wait for the hand, so that the player can type a little ahead.
//
// A terminal repeats a key that's held, and doesn't say when it's released. So some keys are
// dropped, to keep the orders from running far ahead of the hand. `Orders.drops` says which.
import ./quay { Mooring, Side }

const max_orders = 12
const max_lead = 3  // in posts

pub type Job = pay_out | take_in | mend | shift_fender

// What a key asks for. A boat's number can ask for any post, and an arrow for the next one along.
pub type Request = number(to: Mooring) | arrow(side: Side, to: Mooring) | work(Job)

// The arrows' lead leaves out the running that a boat's number asks for. So a run that began as a
// number keeps the place on the quay that the lead was counted from as it was ordered. That's the
// boat's post at first. A run of arrows alone has none.
pub type Order = run(to: Mooring, lead_start_when_ordered: F64?) | work(Job)

pub type Orders { pub readonly waiting: List<Order> = [] }
  claim @waiting.size <= 12
  // However long ↓ or ↑ is held, no more than three presses of it ever wait in a row.
  claim every index in 3..@waiting.size {
    if @waiting[index] is :work(:pay_out | :take_in) {
      any back in 1..4 { @waiting[index - back] != @waiting[index] }
    }
  }

pub fn Orders.new() -> Orders { Orders {} }

// Where the last run goes, if there is one.
pub fn Orders.destination(self) -> Mooring? {
  for order in reverse @waiting {
    if order is :run(mooring, _) { return mooring }
  }

  none
}

pub fn Orders.remove_first(edit self) { _ = @waiting.remove(0) }

pub fn Orders.add(edit self, request: Request, hand_x: F64) {
  if @drops(request, hand_x) { return }
  order: Order = match request {
    :number(to) => :run(to, to.post().x)

    // The lead's start is taken as it is now, or turning back would bring back the running that
    // earlier arrows took away.
    :arrow(_, to) => :run(to, if @ends_in_numbered_run() { @lead_start(hand_x) } else { none })
    :work(job) => :work(job)
  }

  if @replaces_last(request) { _ = @waiting.pop() }
  @waiting.push(order)
}

// With nothing to do between two runs, there's no need to stop.
fn Orders.replaces_last(self, request: Request) -> Bool {
  request is not :work(_) and @waiting.last() is some(:run(_, _))
}

fn Orders.ends_in_numbered_run(self) -> Bool { @waiting.last() is some(:run(_, some(_))) }

// Every rule for dropping a key.
fn Orders.drops(self, request: Request, hand_x: F64) -> Bool {
  if @waiting.size >= max_orders and not @replaces_last(request) { return true }
  match request {
    :number(_) => false
    :arrow(side, to) => posts_from(@lead_start(hand_x), side, to) > max_lead
    :work(job) => {
      most = max_in_a_row(job, is_alone: @waiting.all(order => order == :work(job)))
      @waiting.size >= most and @waiting.last_items(most).all(order => order == :work(job))
    }
  }
}

// How many orders for a job can wait in a row, alone or behind some other order. A double tap of F
// would undo itself, while a spare Space only takes a tick.
table max_in_a_row(job: Job, is_alone: Bool) -> Size {
  :shift_fender        | _     => 1
  _                    | true  => 2
  :pay_out or :take_in | false => 3
  :mend                | false => max_orders
}

// How many posts lie to that side of `x`, up to and including this one.
fn posts_from(x: F64, side: Side, last: Mooring) -> Size {
  quay.moorings.count(
    mooring => x * side.sign < mooring.post().x * side.sign <= last.post().x * side.sign
  )
}

// Where the arrows' lead is counted from now. That's the hand, or the end of the last running that
// a boat's number still asks for.
fn Orders.lead_start(self, hand_x: F64) -> F64 {
  var start = hand_x, from = hand_x
  for order in @waiting {
    :run(mooring, lead_start_when_ordered) = order else continue
    to = mooring.post().x

    // It has to lie on what's left of the run, since the hand may have passed it, or an arrow may
    // have cut the run short of it.
    if lead_start_when_ordered is some(x) { start = x.clamp(min(from, to), max(from, to)) }
    from = to
  }

  start
}
