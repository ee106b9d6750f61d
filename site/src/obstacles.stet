// What a main road and a barrier have in common: each may be crossed from some age.
part of sketch

// What's never to be crossed opens at this age, which no childhood reaches.
pub const never_opens = last_age + 1

// It may be crossed anywhere from `allowed_at`, if ever, and at each crossing from that one's age.
// It only borrows these, from the main road or barrier that they're saved in.
pub data Obstacle { name: Str, allowed_at: Age?, crossings: [Crossing] }

pub fn MainRoad.obstacle(self) -> Obstacle {
  claim result.name == @name and result.allowed_at == @allowed_at and result.crossings == @crossings

  Obstacle { name: @name, allowed_at: @allowed_at, crossings: @crossings }
}

pub fn Barrier.obstacle(self) -> Obstacle {
  claim result.name == @name and result.allowed_at == @allowed_at and result.crossings == @crossings

  Obstacle { name: @name, allowed_at: @allowed_at, crossings: @crossings }
}

pub fn Obstacle.opens_at(self) -> Int { @allowed_at else never_opens }

pub fn Obstacle.allows(self, age: Int) -> Bool {
  claim result == (@allowed_at is some(allowed) and allowed <= age)

  (@allowed_at else return false) <= age
}

// A main road or barrier, by its position in the sketch.
pub type ObstacleId = main_road(index: Size) | barrier(index: Size)

// The main roads come first.
pub fn Sketch.obstacle_ids(self) -> List<ObstacleId> {
  List.filled_by(@main_roads.size, index => ObstacleId.main_road(index))
    + List.filled_by(@barriers.size, index => ObstacleId.barrier(index))
}

pub fn Sketch.obstacle(self, id: ObstacleId) -> Obstacle {
  match id {
    :main_road(index) => @main_roads[index].obstacle()
    :barrier(index) => @barriers[index].obstacle()
  }
}
