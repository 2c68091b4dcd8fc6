// Running transfers of all of one buffer, in a few queues. Each queue has one device and direction,
// so only its oldest transfer has to be looked at.
import ./line { Loan }
import ./transfer { Queue, Transfer, is_as_old, loan_for, older }

// Every call looks at each queue. A transfer that fits in none has to be kept elsewhere.
const max_queues = 8

// There's seldom more than one transfer, and `single` holds that with no allocation.
pub type Wholes { single: Transfer? = none, queues: List<Queue> = [] }
  claim every queue in @queues {
    not queue.is_empty() and every a: Transfer {
      every b: Transfer { not (queue.has(a) and queue.has(b)) or are_alike(a, b) }
    }
  }
  // No transfer is in two places.
  claim if @single is some(single) {
    every queue in @queues { not queue.has(single) }
  }
  claim every index, queue in @queues {
    every other in 0..@queues.size {
      every transfer: Transfer {
        other == index or not (queue.has(transfer) and @queues[other].has(transfer))
      }
    }
  }

pub fn Wholes.new() -> Wholes {
  claim every transfer: Transfer { not result.has(transfer) }

  Wholes {}
}

pub inline fn Wholes.is_empty(self) -> Bool {
  claim result == every transfer: Transfer { not @has(transfer) }

  @single is none and @queues.is_empty()
}

// Gives the transfer back if there's no room for it.
internal inline fn Wholes.add(edit self, take transfer: Transfer) -> Transfer? {
  proved require every other: Transfer { not @has(other) or other.number < transfer.number }
  claim result is none or result == old transfer
  claim every other: Transfer {
    @has(other) == ((other == old transfer and result is none) or (old self).has(other))
  }

  if @is_empty() {
    @single = transfer
    return none
  }

  index = @queues.find_where(
    queue => queue.oldest() is some(oldest) and are_alike(oldest, transfer)
  ) else @queues.size
  if index == max_queues { return transfer }
  if index == @queues.size { @queues.push(Queue.new()) }
  @queues[index].push(transfer)
  none
}

fn are_alike(a: Transfer, b: Transfer) -> Bool {
  a.direction == b.direction and a.device == b.device
}

// Removes the device's transfer that has this number, if it's here.
pub inline fn Wholes.remove(edit self, device: Str, number: Int) -> Transfer? {
  claim if result is some(removed) { (old self).has(removed) and removed.number == number }
  claim every other: Transfer { @has(other) == (result != other and (old self).has(other)) }

  if @single?.number == number { return @single.take() }
  for index in 0..@queues.size {
    edit queue = @queues[index]
    if not (queue.oldest() is some(oldest) and oldest.device == device) { continue }
    transfer = queue.remove(number) else continue
    if queue.is_empty() { _ = @queues.swap_remove(index) }
    return transfer
  }

  none
}

pub inline fn Wholes.oldest_of(self, device: Str) -> read Transfer? {
  from self
  claim if result is some(oldest) { @has(oldest) and oldest.device == device }
  claim every other: Transfer {
    if @has(other) and other.device == device { is_as_old(result, other) }
  }

  var oldest: read Transfer? = none
  if @single is some(single) and single.device == device { oldest = single }
  for queue in @queues {
    if queue.oldest() is some(next) and next.device == device { oldest = older(oldest, next) }
  }

  oldest
}

pub inline fn Wholes.oldest_with(self, loan: Loan) -> read Transfer? {
  claim if result is some(oldest) { @has(oldest) and loan_for(oldest.direction) == loan }
  claim every other: Transfer {
    if @has(other) and loan_for(other.direction) == loan { is_as_old(result, other) }
  }

  var oldest: read Transfer? = none
  if @single is some(single) and loan_for(single.direction) == loan { oldest = single }
  for queue in @queues {
    if queue.oldest() is some(next) and loan_for(next.direction) == loan {
      oldest = older(oldest, next)
    }
  }

  oldest
}

pub spec fn Wholes.has(self, transfer: Transfer) -> Bool {
  @single == transfer or any queue in @queues { queue.has(transfer) }
}
