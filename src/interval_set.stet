// A set of meter intervals, by their exact start and end. A run has one for each connection, with
// nearly all of its rows. So intervals that follow a regular clock take a bit each, in any order.

// Stands for 64 intervals of one length in a row. Intervals of that length begin `offset` after
// each multiple of it, and `number` counts such blocks from 1970. Times are in microseconds.
data Block { length: Int, offset: Int, number: Int }

type Position = Int where 0 <= it < 64

pub type IntervalSet { blocks: Map<Block, u64> = Map() }

pub fn IntervalSet.new() -> IntervalSet { IntervalSet {} }

pub fn IntervalSet.has(self, start: Moment, end: Moment) -> Bool {
  require start < end

  (block, position) = locate(start, end)
  @blocks.get(block) is some(bits) and (bits >> position) & 1 == 1
}

pub fn IntervalSet.add(edit self, start: Moment, end: Moment) {
  require start < end
  claim every from: Moment {
    every to: Moment {
      if from < to {
        @has(from, to) == ((old self).has(from, to) or (from == start and to == end))
      }
    }
  }

  (block, position) = locate(start, end)
  @blocks.get_or_insert(block, 0) |= u64(1) << position
}

fn locate(start: Moment, end: Moment) -> (Block, Position) {
  require start < end

  length = end.micros() - start.micros()
  (index, offset) = (start.micros().floor_div(length), start.micros().floor_mod(length))
  (Block { length, offset, number: index.floor_div(64) }, index.floor_mod(64))
}
