// Where a new job starts, and how it goes on and leaves.

part of traffic

// What a new job asks for, once its range of first..end is known to be in the file.
pub data Booking { first: Size, end: Size, allowance: Limit, is_thrifty: Bool, is_sequential: Bool }

pub fn Traffic.join(edit self, booking: Booking) -> Id<Rider> {
  require booking.end <= @groups[0].scan.block_count
  claim every other: Id<Rider> {
    other == result or @lane_of(other) == (old self).lane_of(other)
  }

  claim if (old self).starting_place(booking.first, booking.end, booking.is_sequential)
      is some(pass) {
    @starting_place(booking.first, booking.end, booking.is_sequential) == pass
      and @pass_of(result) == pass
      and if booking.first < booking.end {
        @lane_of(result) == :first_scan
      } else {
        @lane_of(result) is none
      }
  }

  Booking { first, end, allowance, is_thrifty, is_sequential } = booking
  lane = @lane_to_join(first, end)
  if is_thrifty and is_sequential and first < @group(lane).scan.position < end {
    @gather_at_front(lane)
  }

  id = @riders.add(Rider {
    pass: Pass.new(first, end, if is_sequential { first } else { @group(lane).boarding_point() }),
    allowance: Budget.new(allowance),
    lane: none,
    patience: Budget.new(@patience),
    thrift: if is_thrifty { :thrifty } else { :ordinary },
    is_sequential,
  })

  for edit group in @groups { group.next_blocks.push(no_block) }
  if first < end { @move(id, lane) }
  id
}

// A new job prefers a scan that's under way in its range, and then the one with more riders.
fn Traffic.lane_to_join(self, first: Size, end: Size) -> Lane {
  if @group(:second_scan).appeal(first, end) > @group(:first_scan).appeal(first, end) {
    :second_scan
  } else {
    :first_scan
  }
}

fn Group.appeal(self, first: Size, end: Size) -> (Bool, Size) {
  (@size > 0 and first <= @boarding_point() < end, @size)
}

// A new job starts with the block that was read last. If it started with the one after, jobs that
// join together would each push the scan on, and be spread over the whole ring from the outset.
fn Group.boarding_point(self) -> Size {
  if @size > 0 and @scan.latest_block() is some(block) { block } else { @scan.position }
}

// Records that a job has been given its next block. After the last, the scan goes on without it.
pub fn Traffic.advance(edit self, id: Id<Rider>) {
  claim every other: Id<Rider> { other == id or @is_unchanged(other, old self) }
  claim @allowance_of(id) == (old self).allowance_of(id)
  claim @thrift_of(id) == (old self).thrift_of(id)
  claim @has_same_scans(old self)
  claim every other: Id<Rider> {
    @lane_of(other)
      == if other == id and @pass_of(id) is some(pass) and pass.is_done() {
        none
      } else {
        (old self).lane_of(other)
      }
  }

  claim (old self).pass_of(id) is some(pass)
    and not pass.is_done()
    and @pass_of(id) == pass.advanced()

  at = @riders.position_of(id)
  edit rider = @riders.at(id)
  rider.pass.advance()
  if rider.pass.is_done() {
    rider.get_off(edit @groups, at)
  } else if rider.lane is some(lane) {
    @groups[Int(lane)].next_blocks[at] = rider.pass.next()
  }
}

pub fn Traffic.leave(edit self, id: Id<Rider>, now: MonotonicTime) -> Rider? {
  claim result?.pass == (old self).pass_of(id), @pass_of(id) is none
  claim every other: Id<Rider> { other == id or @is_unchanged(other, old self) }

  if not @riders.has(id) { return none }

  // An IdMap fills the gap with its last value too.
  at = @riders.position_of(id)
  for edit group in @groups { _ = group.next_blocks.swap_remove(at) }
  var rider = try @riders.remove(id)
  prove every lane: Lane {
    @riders.values.count(other => other.lane == lane) + Int(rider.lane == lane)
      == (old @riders).values.count(other => other.lane == lane)
  }

  if rider.lane is some(lane) { @group(lane).size -= 1 }
  rider.allowance.stop(now)
  rider
}
