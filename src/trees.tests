// The tree of regions as a plain value. The real code only ever walks it.
import cursor/low_bits
import ./coding { Coding }
import ./regions { Area, Axis, Region, write_region, write_split }
import ./steps { Plan, Walker }

pub type Tree = whole(Coding) | split(Axis, Tree, Tree)

// Returns the regions that the tree divides an area into, in the order of their top rows.
pub fn Tree.regions(self, area: Area) -> List<Region> {
  var regions = List<Region>()
  @add_regions(area, edit regions)
  regions.sort_by_int(region => region.area.rows.start)
  regions
}

fn Tree.add_regions(self, area: Area, edit regions: List<Region>) {
  match self {
    :whole(coding) => regions.push(Region { area, coding })
    :split(axis, first, second) => {
      pieces = area.split(axis) else panic("a tree never splits a single cell")
      first.add_regions(pieces.0, edit regions)
      second.add_regions(pieces.1, edit regions)
    }
  }
}

pub fn Tree.write(self, edit out: low_bits.Writer) {
  match self {
    :whole(coding) => write_region(coding, edit out)
    :split(axis, first, second) => {
      write_split(axis, edit out)
      first.write(edit out)
      second.write(edit out)
    }
  }
}

pub fn Tree.of_plan(plan: Plan, area: Area) -> Tree {
  var marks = Marks {}
  plan.walk(area, area.rows, edit marks)
  marks.next_tree()
}

type Mark = whole(Coding) | split(Axis)

data Marks { waiting: Deque<Mark> = Deque() }

Marks is Walker {
  fn split(edit self, axis: Axis) { @waiting.push_back(:split(axis)) }

  fn region(edit self, _area: Area, coding: Coding) { @waiting.push_back(:whole(coding)) }
}

fn Marks.next_tree(edit self) -> Tree {
  match @waiting.pop_front() else panic("the walk ended early") {
    :whole(coding) => :whole(coding)
    :split(axis) => :split(axis, @next_tree(), @next_tree())
  }
}
