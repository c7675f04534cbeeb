// Says where the followed yak is, for as long as none of it is in the picture.
import ./figure { extremities }
import ./play
import ./rigging { bridge_length }

live report = describe()

fn describe() -> Text? {
  who = try play.followed
  pose = play.world.pose(who)
  (left, right) = play.camera.edges()
  outline = extremities(who, pose)
  if outline.any(point => point.x > left) and outline.any(point => point.x < right) { return none }

  // It's out of sight on the bridge only until the camera has caught up.
  x = pose.center.x
  place = if x < 0.0 { "near bank" } else if x > bridge_length { "far bank" } else { "bridge" }
  "{who.title} is out of sight on the {place}."
}

pub view Whereabouts() {
  <div role="status">
    if @report is some(words) { <strong class="whereabouts">{words}</strong> }
  </div>
}
