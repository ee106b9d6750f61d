// A parent's sketch and a child's, which are saved together.
import json { Json }
import ./roads
import ./sketch { Age, Sketch }
import ./streets { keeps_joined }

pub type Who = parent | child

pub fn Who.other(self) -> Who {
  if self is :parent { :child } else { :parent }
}

pub data Family { parent: Sketch, child: Sketch, is_example: Bool = false }

pub Family is Json

pub fn Family.of(self, who: Who) -> edit Sketch {
  match who {
    :parent => @parent
    :child => @child
  }
}

// Adds the other person's streets to this one's sketch. A sheet with no streets also takes the
// other's width and doorstep. Any other has to be as wide already, or else this returns false.
pub fn Family.add_others_streets(edit self, who: Who) -> Bool {
  spec before = old @of(who)
  spec giver = old @of(who.other())
  spec is_blank = before.streets.pieces.is_empty()

  // The other's sketch never changes, and a refusal changes nothing at all.
  claim identical(@of(who.other()), giver)
  claim result == (is_blank or before.meters_across == giver.meters_across)
  claim result or identical(self, old self)

  // A sheet with no streets gets exactly the other's. One that had some keeps all else that it
  // had, and nothing on it comes apart.
  claim if is_blank {
    identical(@of(who), Sketch {
      ..before,
      streets: giver.streets,
      meters_across: giver.meters_across,
      doorstep: giver.doorstep,
    })
  } else {
    roads.keeps_all_but_pieces(before, @of(who)) and keeps_joined(before.streets, @of(who).streets)
  }

  theirs = copy @of(who.other())
  edit ours = @of(who)
  if ours.streets.pieces.is_empty() {
    ours.streets = theirs.streets
    ours.meters_across = theirs.meters_across
    ours.doorstep = theirs.doorstep
  } else if ours.meters_across == theirs.meters_across {
    roads.merge_streets(edit ours, theirs.streets)
  } else {
    return false
  }

  true
}
