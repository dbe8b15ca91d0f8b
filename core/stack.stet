// The one byte stack, and the frames of the jobs that have started and not finished.

import ./queue { Request }
import ./ticks { Ticks }

// A frame has the bytes from `base` up to `end`. `ran` is the time that it has spent on top.
pub data Frame {
  request: Request,
  started: Ticks,
  blocked: Int = 0,
  ran: Ticks = 0,
  base: Size,
  end: Size,
}

// Both lists keep the size that they're made with, so a push never allocates.
pub type Stack {
  internal readonly bytes: List<u8>,
  internal readonly slots: List<Frame>,
  // The number of frames, which are in the first slots.
  pub readonly depth: Size = 0,
  // The most bytes that have been in use at once.
  pub readonly deepest: Size = 0,
  // Whether the top frame is a marked job's. No other can be, since nothing goes on top of one.
  pub readonly is_top_marked: Bool = false,
}
  claim @depth <= @slots.size
  claim if @is_top_marked { @depth > 0 }
  claim every frame in @frames() { frame.base <= frame.end <= @deepest }
  claim @deepest <= @bytes.size
  // No byte is wasted between frames.
  claim @used() == @frames().sum(frame => frame.end - frame.base)
  claim every i, frame in @frames() {
    frame.base == if i == 0 { 0 } else { @slots[i - 1].end }
  }
  // Frames never overlap.
  claim every i in 0..@depth {
    every j in 0..i { @slots[j].end <= @slots[i].base }
  }

pub fn Stack.new(size: Size, max_depth: Size) -> Stack {
  unused = Frame { request: Request { job: 0, deadline: 0, order: 0 }, started: 0, base: 0, end: 0 }
  Stack { bytes: List.filled(size, u8(0)), slots: List.filled(max_depth, unused) }
}

// The frames, from the oldest to the newest.
pub fn Stack.frames(self) -> [Frame] { @slots[..@depth] }

// All of the frames but a marked job's.
pub fn Stack.unmarked_frames(self) -> [Frame] { @slots[..@depth - Int(@is_top_marked)] }

pub fn Stack.top(self) -> Frame? {
  if @depth > 0 { @slots[@depth - 1] } else { none }
}

// The number of bytes that are in use.
pub fn Stack.used(self) -> Size { @top()?.end else 0 }

// The bytes of the top frame, which are the only ones that can be reached.
pub fn Stack.top_bytes(self) -> edit [u8] {
  require @depth > 0

  frame = @slots[@depth - 1]
  @bytes[frame.base..frame.end]
}

// The new frame's bytes aren't cleared, since that would take time that grows with its size.
pub fn Stack.push(
  edit self,
  request: Request,
  started: Ticks,
  blocked: Int,
  size: Size,
  is_marked: Bool,
) {
  require @depth < @slots.size, size <= @bytes.size - @used()
  proved require not @is_top_marked

  base = @used()
  @slots[@depth] = Frame { request, started, blocked, base, end: base + size }
  @depth += 1
  @is_top_marked = is_marked
  @deepest = max(@deepest, base + size)
}

// Counts some time toward the top frame, if there is one.
pub fn Stack.run_for(edit self, ticks: Ticks) {
  if @depth > 0 { @slots[@depth - 1].ran += ticks }
}

pub fn Stack.pop(edit self) -> Frame {
  require @depth > 0

  @depth -= 1
  @is_top_marked = false
  @slots[@depth]
}
