import ./quay { Mooring }

const wrens_line = Mooring { berth: :wren, side: :west }

fn cost_after(incident: Incident, times: Int) -> Int {
  var ledger = Ledger()
  for _ in 0..times { ledger.record(incident) }
  expect ledger.total() == ledger.of(:wren).cost()
  ledger.total()
}

test "a hard knock costs more than several soft ones" {
  expect cost_after(:knock(:wren, :east, 30), 3) == 18
  expect cost_after(:knock(:wren, :east, 100), 1) == 25
}

test "hanging and rubbing are billed by the whole second" {
  expect cost_after(:hang(:wren), 19) == 0 and cost_after(:hang(:wren), 60) == 12
  expect cost_after(:rub(:wren, :west), 19) == 0 and cost_after(:rub(:wren, :west), 60) == 12
}

test "a tick counts one rub for a boat, but each of her knocks" {
  var ledger = Ledger()
  ledger.record_tick([
    :rub(:wren, :west),
    :knock(:pip, :west, 30),
    :rub(:wren, each(quay.Side.all)),
    :knock(:pip, :east, 30),
  ])
  expect ledger.of(:wren) == Damage { rubbed_ticks: 1 }
  expect ledger.of(:pip) == Damage { knocks: 2, knock_cost: 12 }
}

test "a jam is free, and a parted line isn't" {
  expect cost_after(:jam(wrens_line), 1) == 0 and cost_after(:part(wrens_line), 1) == 40
}

test "the total is every owner's bill" {
  var ledger = Ledger()
  for berth in Berth.all { ledger.record(:knock(berth, :west, 100)) }
  expect ledger.total() == 150
}
