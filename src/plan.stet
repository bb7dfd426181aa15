// Shares out the requests among batches of owners.
import ./requests { are_rising }

pub data Owners { from: Size, to: Size }

pub spec fn Owners.has(self, owner: Int) -> Bool { @from <= owner < @to }

// The runs follow one another from 0 to `end`, so each owner is in just one.
pub spec fn are_runs_up_to(runs: [Owners], end: Int) -> Bool {
  (runs.last()?.to else 0) == end and every at, run in runs {
    run.from == (runs.get(at - 1)?.to else 0) and run.from < run.to
  }
}

// A request's batch, and its position among that batch's requests.
pub data Seat { batch: u32, at: u32 }

// Which requests are filled together.
pub data Plan {
  owners: List<Owners>,    // By batch.
  turns: List<List<u32>>,  // By batch.
  seats: List<Seat>,       // By turn.
}

// Each request is in its owner's batch and no other, just once, and in turn.
pub spec fn Plan.is_for(self, askers: [u32]) -> Bool {
  @turns.size == @owners.size
    and @seats.size == askers.size
    and are_seated(@turns, @seats)
    and (every turn, seat in @seats { @owners[seat.batch].has(askers[turn]) })
    and every later, run in @owners {
      every earlier in 0..later { @owners[earlier].to <= run.from }
    }
}

spec fn are_seated(turns: [List<u32>], seats: [Seat]) -> Bool {
  (every turn, seat in seats {
    turns.get(seat.batch)?.get(seat.at) is some(seated) and seated == turn
  })
    and (every batch, own in turns {
      every at, turn in own {
        seats.get(turn) is some(seat) and seat.batch == batch and seat.at == at
      }
    })
    and every own in turns { are_rising(own) }
}

// `askers` has the owner of each request.
pub fn Plan.new(take owners: List<Owners>, askers: [u32]) -> Plan {
  proved require are_runs_up_to(owners, owners.last()?.to else 0)
  claim result.is_for(askers)

  batch_numbers = number_batches(owners)
  var turns = List.filled(owners.size, List<u32>()), seats = List<Seat>()
  seats.reserve_exact(askers.size)
  for turn, owner in askers {
    invariant turns.size == owners.size and seats.size == turn and are_seated(turns, seats)
    invariant every done, seat in seats { owners[seat.batch].has(askers[done]) }

    batch = batch_numbers[owner]
    seats.push(Seat { batch, at: u32(turns[batch].size) })
    turns[batch].push(u32(turn))
  }

  Plan { owners, turns, seats }
}

// Returns each owner's batch.
fn number_batches(runs: [Owners]) -> List<u32> {
  proved require are_runs_up_to(runs, runs.last()?.to else 0)
  claim every owner, batch in result { runs.get(batch) is some(run) and run.has(owner) }

  var numbers = List<u32>()
  for batch, run in runs {
    invariant numbers.size == (runs.get(batch - 1)?.to else 0)

    numbers.grow_to(run.to, u32(batch))
  }

  numbers
}
