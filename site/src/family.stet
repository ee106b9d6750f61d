// A parent's sketch and a child's, which are saved together.
import json { Json }
import ./roads
import ./sketch { Age, Sketch }

pub type Who = parent | child

pub fn Who.other(self) -> Who {
  if self is :parent { :child } else { :parent }
}

pub data Family { parent: Sketch, child: Sketch, is_example: Bool = false }

pub Family is Json

pub fn Family.of(self, who: Who) -> edit Sketch {
  match who {
    :parent => @parent
    :child => @child
  }
}

// Adds the other person's streets to this one's sketch. A sheet with no streets also takes the
// other's width and doorstep. Any other has to be as wide already, or else this returns false.
pub fn Family.add_others_streets(edit self, who: Who) -> Bool {
  theirs = copy @of(who.other())
  edit ours = @of(who)
  if ours.streets.pieces.is_empty() {
    ours.streets = theirs.streets
    ours.meters_across = theirs.meters_across
    ours.doorstep = theirs.doorstep
  } else if ours.meters_across == theirs.meters_across {
    roads.merge_streets(edit ours, theirs.streets)
  } else {
    return false
  }

  true
}
