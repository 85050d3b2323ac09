// Decides which jobs ride the scan, which wait for it, and which read alone.

import idmap { Id, IdMap }
import ./budget { Budget, Limit }
import ./buffer { Buffer }
import ./pass { Pass }
import ./scan { RingSize, Scan }

pub type Rider {
  pub readonly pass: Pass,
  pub readonly allowance: Budget,     // It runs while the job is held back.
  own_buffer: Buffer = Buffer.new(),  // For the blocks that it reads alone.
  is_aboard: Bool = false,
}

// Where a job is to get its next block.
pub type Route = scan | alone

pub type Decision = go(Route) | wait(Duration)

pub type Traffic { scan: Scan, pub readonly riders: IdMap<Rider> }

pub fn Traffic.new(block_count: Size, ring_size: RingSize) -> Traffic {
  Traffic { scan: Scan.new(block_count, ring_size), riders: IdMap.new() }
}

pub fn Traffic.join(edit self, first: Size, end: Size, allowance: Limit) -> Id<Rider> {
  pass = Pass.new(first, end, @scan.position)
  @riders.add(Rider { pass, allowance: Budget.new(allowance), is_aboard: not pass.is_done() })
}

pub fn Traffic.leave(edit self, id: Id<Rider>, now: MonotonicTime) -> Rider? {
  var rider = try @riders.remove(id)
  rider.allowance.stop(now)
  rider
}

// Records that a job has been given its next block. After the last, the scan goes on without it.
pub fn Traffic.advance(edit self, id: Id<Rider>) {
  edit rider = @riders.at(id)
  rider.pass.advance()
  if rider.pass.is_done() { rider.is_aboard = false }
}

pub fn Traffic.buffer_for(edit self, id: Id<Rider>, route: Route, block: Size) -> edit Buffer {
  match route {
    :scan => @scan.buffer_for(block)
    :alone => @riders.at(id).own_buffer
  }
}

// Says where a job gets its next block, or how long it should wait for the others.
pub fn Traffic.decide(edit self, id: Id<Rider>, now: MonotonicTime) -> Decision {
  edit rider = @riders.at(id)
  rider.allowance.stop(now)
  block = rider.pass.next()
  allowance_left = rider.allowance.left(now)
  was_aboard = rider.is_aboard

  if @scan.covers(block) or not @riders.values.any(other => @is_stranded(other, block)) {
    @riders.at(id).is_aboard = true
    return :go(:scan)
  }

  if was_aboard and allowance_left > 0s and @is_worth_waiting_for(block) {
    @riders.at(id).allowance.start(now)
    return :wait(allowance_left)
  }

  @riders.at(id).is_aboard = false
  :go(:alone)
}

// Waiting saves a read only if one of the jobs that it waits for needs the same block.
fn Traffic.is_worth_waiting_for(self, block: Size) -> Bool {
  @riders.values.any(other => @is_stranded(other, block) and other.pass.needs(block))
}

// Whether this rider would be left behind if the scan fetched the block.
fn Traffic.is_stranded(self, rider: Rider, block: Size) -> Bool {
  rider.is_aboard and @scan.would_strand(block, rider.pass.next())
}
