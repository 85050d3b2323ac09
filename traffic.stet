// Decides which jobs ride the scan, and which read alone.

import idmap { Id, IdMap }
import ./buffer { Buffer }
import ./pass { Pass }
import ./scan { RingSize, Scan }

pub type Rider {
  pub readonly pass: Pass,
  own_buffer: Buffer = Buffer.new(),  // For the blocks that it reads alone.
  is_aboard: Bool = false,
}

// Where a job is to get its next block.
pub type Route = scan | alone

pub type Traffic { scan: Scan, pub readonly riders: IdMap<Rider> }

pub fn Traffic.new(block_count: Size, ring_size: RingSize) -> Traffic {
  Traffic { scan: Scan.new(block_count, ring_size), riders: IdMap.new() }
}

pub fn Traffic.join(edit self, first: Size, end: Size) -> Id<Rider> {
  pass = Pass.new(first, end, @scan.position)
  @riders.add(Rider { pass, is_aboard: not pass.is_done() })
}

pub fn Traffic.leave(edit self, id: Id<Rider>) -> Rider? { @riders.remove(id) }

// Records that a job has been given its next block. After the last, the scan goes on without it.
pub fn Traffic.advance(edit self, id: Id<Rider>) {
  edit rider = @riders.at(id)
  rider.pass.advance()
  if rider.pass.is_done() { rider.is_aboard = false }
}

pub fn Traffic.buffer_for(edit self, id: Id<Rider>, route: Route, block: Size) -> edit Buffer {
  match route {
    :scan => @scan.buffer_for(block)
    :alone => @riders.at(id).own_buffer
  }
}

pub fn Traffic.route(edit self, id: Id<Rider>) -> Route {
  block = @riders.at(id).pass.next()
  fits = @scan.covers(block) or not @riders.values.any(other => @is_stranded(other, block))
  @riders.at(id).is_aboard = fits
  if fits { :scan } else { :alone }
}

// Whether this rider would be left behind if the scan fetched the block.
fn Traffic.is_stranded(self, rider: Rider, block: Size) -> Bool {
  rider.is_aboard and @scan.would_strand(block, rider.pass.next())
}
