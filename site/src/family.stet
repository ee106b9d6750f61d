// A parent's sketch and a child's, which are saved together.
import json { Json }
import ./sketch { Age, Sketch }

pub type Who = parent | child

pub data Family { parent: Sketch, child: Sketch, is_example: Bool = false }

pub Family is Json

pub fn Family.of(self, who: Who) -> edit Sketch {
  match who {
    :parent => @parent
    :child => @child
  }
}
