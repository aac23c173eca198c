// Turns a drawn list of pipes into a tree of meters, for the models. It builds the library's inputs
// and knows the real flows, but uses none of the library's rules. Volumes are in liters.
import ./fixtures { readings_of }
import ./meters { Meter }
import ./quantities { Quantity }
import ./readings { Reading }

pub type Tower = a | b

// Where a drawn meter goes. `parent` picks one of the meters before it, or none.
pub data Fitting { parent: u8, tower: Tower? }

// A meter, and the water that really passes through it and through none of its submeters.
pub data Pipe { parent: Int?, tower: Tower?, liters: Int }

// A meter is known by its position, which is after its parent's. Its id is `prefix` and that.
pub data Pipework { prefix: Text, pipes: List<Pipe> }

// Takes each meter's fitting and its own liters.
pub fn Pipework.new(prefix: Str, drawn: [(Fitting, Int)]) -> Pipework {
  var pipes = List<Pipe>()
  for at, (fitting, liters) in drawn {
    steps_back = Int(fitting.parent) % (at + 1)
    parent: Int? = if steps_back == 0 { none } else { at - steps_back }
    pipes.push(Pipe { parent, tower: fitting.tower, liters })
  }

  Pipework { prefix, pipes }
}

// Moves every meter that has no parent inside the first.
pub fn Pipework.inside_first(take self) -> Pipework {
  for at in 1..@pipes.size { @pipes[at].parent = @pipes[at].parent else 0 }
  self
}

pub fn Pipework.id(self, at: Int) -> Text { "{@prefix}{at}" }

pub fn Pipework.positions(self) -> List<Int> { List.filled_by(@pipes.size, at => at) }

pub fn Pipework.children(self, parent: Int?) -> List<Int> {
  @positions().filter(at => @pipes[at].parent == parent)
}

// The meters that this one is inside, with the nearest first.
pub fn Pipework.around(self, at: Int) -> List<Int> {
  parent = @pipes[at].parent else return []
  [parent] + @around(parent)
}

// All the water that really passes through a meter.
pub fn Pipework.passed(self, at: Int) -> Int {
  @pipes[at].liters + @children(at).sum(child => @passed(child))
}

pub fn Pipework.meters(self, inside: Int? = none) -> List<Meter> {
  @children(inside).map(at => Meter {
    id: @id(at),
    tower: @pipes[at].tower.map(tower => Text(tower.name)),
    submeters: @meters(at),
  })
}

// Takes what each meter shows, or none if it's unread.
pub fn Pipework.readings(self, shown: [Int?]) -> List<Reading> {
  @positions().flat_map(at => readings_showing(@id(at), shown[at] else return []))
}

pub fn readings_showing(id: Str, liters: Int) -> List<Reading> {
  readings_of([(id, Quantity.units(liters))])
}
