// A number that's partly worked out.
import big { Integer }
import ./point { Point }
import ./range { Range }
import ./source { Source }

// The range always takes in everything that has been read.
pub type Node { pub readonly range: Range, feed: Feed }

// Where a node learns more from. One that's known exactly needs nothing.
type Feed = nothing | source(Source)

pub fn Node.exact(take value: Point) -> Node { Node { range: :exactly(value), feed: :nothing } }

pub fn Node.reading(take source: Source) -> Node { Node { range: :unknown, feed: :source(source) } }

// Returns the next term if it's certain, and moves on to the tail after it. It reads nothing.
pub fn Node.take_term(edit self) -> Integer? { @range.take_term() }

// Reads exactly one input term. Any certain terms have to be taken first.
pub fn Node.read(edit self) {
  match edit @feed {
    :nothing => panic("an exact number is never read")
    :source(source) => @range = source.read()
  }
}
