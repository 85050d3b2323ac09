// One job's trip through its range of blocks: from wherever it joined to the end of the range, and
// then from the beginning of the range for the part that it missed.
//
// Only this module decides which block a job gets next. The scans just decide when it gets that
// block, and from which buffer, so moving a job between them can't lose or repeat one.

// The range is first..end. The trip began at `start`, and has covered `seen` blocks.
pub type Pass { first: Size, pub readonly end: Size, start: Size, pub readonly seen: Size }
  where first <= start <= end and seen <= end - first

// Starts at the scan's position if that's inside the range, and otherwise at the range's beginning.
pub fn Pass.new(first: Size, end: Size, position: Size) -> Pass {
  require first <= end
  claim every block: Int { result.needs(block) == (first <= block < end) }
  claim if first <= position < end { result.next() == position }

  Pass { first, end, start: if first <= position < end { position } else { first }, seen: 0 }
}

// Has a trip that hasn't begun start at the range's beginning after all.
pub fn Pass.start_from_front(edit self) {
  require @seen == 0

  @start = @first
}

// Whether the block is in the range, and hasn't been seen yet.
pub fn Pass.needs(self, block: Int) -> Bool {
  if not @first <= block < @end { return false }
  turn = if block >= @start { block - @start } else { (@end - @start) + (block - @first) }
  turn >= @seen
}

// How many blocks in a row the job will get, beginning with this one.
pub fn Pass.run_from(self, block: Size) -> Size {
  claim @needs_all(block, block + result)

  if not @needs(block) { return 0 }
  (if block >= @start { @end } else { @start }) - block
}

pub fn Pass.is_done(self) -> Bool {
  claim if result {
    every block: Int { not @needs(block) }
  } else {
    @needs(@next())
  }

  @seen == @end - @first
}

pub fn Pass.next(self) -> Size {
  require @seen < @end - @first

  before_wrap = @end - @start
  if @seen < before_wrap { @start + @seen } else { @first + (@seen - before_wrap) }
}

// Records that the job has been given its next block.
pub fn Pass.advance(edit self) {
  require not @is_done()
  claim every block: Int {
    @needs(block) == ((old self).needs(block) and block != (old self).next())
  }

  @seen += 1
}

pub spec fn Pass.needs_all(self, from: Int, to: Int) -> Bool {
  every block in from..to { @needs(block) }
}

pub spec fn Pass.never_wraps(self) -> Bool { @start == @first }

// The same trip from the range's beginning, or none if it has begun.
pub spec fn Pass.from_front(self) -> Pass? {
  if @seen == 0 { Pass { ..self, start: @first } } else { none }
}

pub spec fn Pass.advanced(self) -> Pass {
  require not @is_done()

  Pass { ..self, seen: @seen + 1 }
}
