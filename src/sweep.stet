// Cuts edges wherever they meet, and finds what lies beside what (a Bentley-Ottmann sweep).
// The edges may cross, touch and lie along one another in any way.
import ./geometry { Edge, Line, Vertex }

// A stretch between two vertices, with no other vertex on it.
pub data Segment {
  low: Int,
  high: Int,
  line: Line,  // It heads from low to high.
  sources: List<Int>,  // These are the given edges that run along it, in order.
  left: Int?,  // This is the nearest segment to the left of its start, which has a lower number.
}

// A trapezoid with nothing in it, between two segments and the heights of two vertices.
pub data Cell { left: Int, right: Int, bottom: Int, top: Int }

// Segments are in the order that the sweep met them, and cells in the order of their tops.
pub data Arrangement {
  vertices: List<Vertex> = [],
  segments: List<Segment> = [],
  cells: List<Cell> = [],
}

// A place where edges start, end or cross.
type Event { vertex: Vertex, starting_edge: Int? = none }

fn is_earlier(a: Event, b: Event) -> Bool { a.vertex.is_before(b.vertex) }

// A segment that the sweep line crosses, and the vertex at which the cell to its right began.
type Strand { segment: Int, cell_bottom: Int }

type Sweep {
  edges: List<Edge>,  // They all rise.
  events: Heap<Event>,
  strands: List<Strand> = [],  // They're in order from left to right.
  found: Arrangement = Arrangement {},
}

pub fn arrange(edges: [Edge]) -> Arrangement {
  rising = edges.map(edge => edge.rising())
  starts = List.filled_by(rising.size, i => Event { vertex: rising[i].from, starting_edge: i })
  var sweep = Sweep { edges: rising, events: Heap.of(starts, is_earlier) }
  while sweep.events.peek() is some(event) {
    vertex = event.vertex
    sweep.visit(vertex)
  }

  sweep.found
}

// Ends every segment that reaches the vertex, and starts those that leave it.
fn Sweep.visit(edit self, vertex: Vertex) {
  here = @found.vertices.size
  @found.vertices.push(vertex)
  first = @strands.partition_point(strand => @found.segments[strand.segment].line.side(vertex) > 0)
  end = @strands.partition_point(strand => @found.segments[strand.segment].line.side(vertex) >= 0)
  for right in max(first, 1)..min(end + 1, @strands.size) { @close_cell(right, here) }
  if first > 0 { @strands[first - 1].cell_bottom = here }

  var leaving = @take_starting_edges(vertex)
  for at in first..end {
    edit segment = @found.segments[@strands[at].segment]
    segment.high = here
    leaving.append(segment.sources.filter(source => @edges[source].to != vertex))
  }

  started = @start_segments(leaving, here, @strands.get(first - 1)?.segment)
  count = started.size
  @strands.replace_range(first, end, started)
  @watch_for_crossing(first)
  if count > 0 { @watch_for_crossing(first + count) }
}

// Records the cell to the left of a strand, unless it has no height.
fn Sweep.close_cell(edit self, right: Int, top: Int) {
  Strand { segment: left, cell_bottom: bottom } = @strands[right - 1]
  if @found.vertices[bottom].is_below(@found.vertices[top]) {
    @found.cells.push(Cell { left, right: @strands[right].segment, bottom, top })
  }
}

// Removes every event at the vertex, and schedules the ends of the edges that start there.
fn Sweep.take_starting_edges(edit self, vertex: Vertex) -> List<Int> {
  var starting = List<Int>()
  while @events.peek() is some(event) and event.vertex == vertex {
    if event.starting_edge is some(edge) { starting.push(edge) }
    @events.pop(is_earlier)
  }

  for edge in starting { @events.push(Event { vertex: @edges[edge].to }, is_earlier) }
  starting
}

// Starts one segment for each direction in which edges leave a vertex.
fn Sweep.start_segments(
  edit self,
  take leaving: List<Int>,
  here: Int,
  take left: Int?,
) -> List<Strand> {
  leaving.sort()
  leaving.sort_with((a, b) => @edges[a].line.turn(@edges[b].line) < 0)
  var started = List<Strand>()
  for source in leaving {
    line = @edges[source].line
    if started.last() is some(last) and @found.segments[last.segment].line.turn(line) == 0 {
      @found.segments[last.segment].sources.push(source)
      continue
    }

    segment = @found.segments.size

    // `high` is set when the sweep reaches the segment's end.
    @found.segments.push(Segment { low: here, high: here, line, sources: [source], left })
    started.push(Strand { segment, cell_bottom: here })
    left = segment
  }

  started
}

// Schedules the crossing of a strand with the one to its left. Any one of a segment's edges can
// stand for it, since the sweep stops and looks again where that edge ends.
fn Sweep.watch_for_crossing(edit self, right: Int) {
  if right == 0 or right == @strands.size { return }
  a = @edges[@found.segments[@strands[right - 1].segment].sources[0]]
  b = @edges[@found.segments[@strands[right].segment].sources[0]]
  if a.line.turn(b.line) <= 0 or b.line.side(a.to) < 0 or a.line.side(b.to) > 0 { return }
  vertex = a.line.crossing(b.line) else panic("lines that converge have a crossing")
  @events.push(Event { vertex }, is_earlier)
}
