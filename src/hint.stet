// The next leg of a best way across: a walk, and then some turns in one direction.
import ./crossing { Crossing }
import ./search
import ./slice { Pose, Spin, Spot }

pub data Turns { spin: Spin, count: Size }

// The trail begins where the hint was taken, so there's always an end to come back to. `turns` is
// none if it leads all the way across.
pub data Hint { trail: List<Spot>, turns: Turns? } where not trail.is_empty()

pub fn Hint.end(self) -> Spot { @trail[@trail.size - 1] }

pub spec fn is_walkable(leg: Hint, crossing: Crossing) -> Bool {
  every spot in leg.trail {
    crossing.ground.can_stand(Pose { spot, angle: crossing.pose.angle })
  }
}

pub fn next_leg(crossing: Crossing) -> Hint {
  claim is_walkable(result, crossing)

  way = search.way_across(crossing.ground, crossing.pose) else panic("there's always a way on")
  steps = way.find_where(move => move is :turn(_)) else way.size
  trail = [crossing.pose.spot] + crossing.ground.spots_along(crossing.pose, way[..steps])
  rest = way[steps..]
  some(:turn(spin)) = rest.first() else return Hint { trail, turns: none }
  count = rest.find_where(move => move != :turn(spin)) else rest.size
  Hint { trail, turns: Turns { spin, count } }
}
