import ../rules/journey { duration }
import ../rules/route { sample_chart, sample_message }

test "the close-up always shows the rung that she's holding" (seed: u32) {
  course = Course(sample_chart(seed), sample_message(seed))
  for progress in 0..=duration(course) by 50 {
    rung = course.holds[progress / swing_time]
    expect inset_area.has(rung * close_up_scale + close_up_shift(course, progress))
  }
}
