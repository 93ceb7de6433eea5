// The next leg of a best way across: a walk, and then some turns in one direction.
import ./crossing { Crossing }
import ./search
import ./slice { Spin, Spot }

pub data Turns { spin: Spin, count: Size }

// `turns` is none if the trail leads all the way across.
pub data Hint { trail: List<Spot>, turns: Turns? }

pub fn next_leg(crossing: Crossing) -> Hint {
  way = search.way_across(crossing.ground, crossing.pose) else panic("there's always a way on")
  steps = way.find_where(move => move is :turn(_)) else way.size
  trail = crossing.ground.spots_along(crossing.pose, way[..steps])
  rest = way[steps..]
  some(:turn(spin)) = rest.first() else return Hint { trail, turns: none }
  count = rest.find_where(move => move != :turn(spin)) else rest.size
  Hint { trail, turns: Turns { spin, count } }
}
