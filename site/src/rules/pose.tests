import ./course { across_atlantic }
import ./route { sample_chart, sample_message }

fn expect_in_one_piece(pose: Pose) {
  for limb in [pose.near_arm, pose.far_arm] {
    expect distance(pose.shoulder, limb.elbow).is_near(29, 0.01)
    expect distance(limb.elbow, limb.hand).is_near(29, 0.01)
  }
}

test "her arms never stretch, and nothing jumps" (seed: u32) {
  course = Course(sample_chart(seed), sample_message(seed))
  var before = Pose(course, Position { progress: 0 })
  for progress in 0..=duration(course) by 25 {
    pose = Pose(course, Position { progress })
    expect_in_one_piece(pose)
    expect distance(before.shoulder, pose.shoulder) < 12.0
    expect distance(before.near_arm.hand, pose.near_arm.hand) < 20.0
    expect distance(before.far_arm.hand, pose.far_arm.hand) < 20.0
    before = pose
  }

  for rested in 0..Milliseconds(2000) by 100 {
    expect_in_one_piece(Pose(course, Position { progress: duration(course), rested }))
  }
}

test "one hand has taken hold before the other lets go" {
  course = across_atlantic("see you in june")
  for hold in 1..course.holds.size {
    pose = Pose(course, Position { progress: hold * swing_time })
    other = if hold % 2 == 0 { pose.near_arm } else { pose.far_arm }
    expect distance(other.hand, course.holds[hold - 1]) < 0.001
  }
}
