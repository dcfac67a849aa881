// The family tree of every cell that has ever lived.

// Cells are numbered in the order that they were born or planted. No number is reused.
pub type CellId = Size

pub type Fate = living | divided(CellId, CellId) | vanished

pub data Life {
  parent: CellId?,   // none for a starting cell
  founder: CellId,   // the starting cell that it comes from, which may be itself
  generation: Size,  // how many divisions lie between it and its founder
  fate: Fate,
}

// `lives` is indexed by CellId. `founder_count` is the number of starting cells, planted ones too.
pub type FamilyTree { pub readonly founder_count: Size, pub readonly lives: List<Life> }
  claim @founder_count == @lives.count(life => life.parent is none)
  // Every cell is a starting cell, or a daughter of an older cell with the same founder.
  claim every id, life in @lives {
    if life.parent is some(parent) {
      parent < id
        and life.founder == @lives[parent].founder
        and life.generation == @lives[parent].generation + 1
        and @lives[parent].fate is :divided(first, second)
        and (id == first or id == second)
    } else {
      life.founder == id and life.generation == 0
    }
  }
  // A cell that divided has two different daughters, which both name it as their parent.
  claim every id, life in @lives {
    if life.fate is :divided(first, second) {
      first < second < @lives.size and @lives[first].parent == id and @lives[second].parent == id
    }
  }

internal fn FamilyTree.new(founder_count: Size) -> FamilyTree {
  claim result.founder_count == founder_count and result.lives.size == founder_count
  claim every life in result.lives { life.fate == :living and life.parent is none }

  FamilyTree { founder_count, lives: List.filled_by(founder_count, id => starting_life(id)) }
}

fn starting_life(id: CellId) -> Life {
  Life { parent: none, founder: id, generation: 0, fate: :living }
}

pub fn FamilyTree.is_living(self, id: Int) -> Bool {
  0 <= id < @lives.size and @lives[id].fate == :living
}

// Whether every cell of an earlier tree but this one still has the same record.
internal spec fn FamilyTree.only_differs_at(self, cell: Int, earlier: FamilyTree) -> Bool {
  @lives.size >= earlier.lives.size
    and every id, life in earlier.lives { id == cell or @lives[id] == life }
}

// The cell, its parent, its parent's parent and so on, back to its starting cell.
pub fn FamilyTree.lineage(self, id: CellId) -> List<CellId> {
  require id < @lives.size
  claim result.size > 0 and result[0] == id and result[result.size - 1] == @lives[id].founder
  claim every cell in result { cell < @lives.size }
  claim every i in 1..result.size { @lives[result[i - 1]].parent == result[i] }

  // The last is a starting cell, and no other is.
  claim every i, cell in result { (@lives[cell].parent is none) == (i == result.size - 1) }
  claim terminates

  var line: List<CellId> = [id], oldest = id
  while @lives[oldest].parent is some(parent) {
    decreases oldest

    line.push(parent)
    oldest = parent
  }

  line
}

internal fn FamilyTree.record_planting(edit self) {
  claim @lives == old @lives + [starting_life(old @lives.size)]

  @lives.push(starting_life(@lives.size))
  @founder_count += 1
}

// The ids that the next division will give out.
internal fn FamilyTree.next_daughters(self) -> (CellId, CellId) { (@lives.size, @lives.size + 1) }

internal fn FamilyTree.record_division(edit self, parent: CellId) {
  require @is_living(parent)
  claim @lives.size == old @lives.size + 2
  claim @lives[parent].fate is :divided(a, b) and a == old @lives.size and b == a + 1
  claim every id in 0..@lives.size {
    @is_living(id) == (id >= old @lives.size or (id != parent and (old self).is_living(id)))
  }

  (first, second) = @next_daughters()
  life = @lives[parent]
  daughter = Life { parent, founder: life.founder, generation: life.generation + 1, fate: :living }
  @lives.push(daughter)
  @lives.push(daughter)
  @lives[parent].fate = :divided(first, second)
}

internal fn FamilyTree.record_vanishing(edit self, cell: CellId) {
  require @is_living(cell)
  claim @lives.size == old @lives.size and @lives[cell].fate == :vanished
  claim every id in 0..@lives.size { @is_living(id) == (id != cell and (old self).is_living(id)) }

  @lives[cell].fate = :vanished
}
