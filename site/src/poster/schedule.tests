import ../rules/chart { Chart }
import ../rules/course { across_atlantic }
import ../rules/crossing { Crossing }
import ../rules/message { Message }

// When she gets to the end of the bars, and how long the loop is, in seconds.
fn ending_and_loop(course: Course, pace: Pace) -> (F64, F64) {
  schedule = Schedule { course, pace }
  ending = schedule.frame_times()
      .first_where(time => schedule.position_at(time).progress == duration(course))
    else panic("she gets to the end")
  (F64(ending) / 1e6, F64(schedule.running_time()) / 1e6)
}

test "hurried, the birthday greeting sets out at 1 s, arrives at 25.125 s and loops in 36 s" {
  message = Message("Happy birthday Grandma, I miss you so much")
  course = Course(Chart(Crossing(:europe, :oceania)), message)
  hurried = Schedule { course, pace: :hurried }
  expect hurried.position_at(1_000_000) == Position { progress: 0 }
  expect hurried.position_at(1_001_000) == Position { progress: 4 }
  expect ending_and_loop(course, :hurried) == (25.125, 36.0)
  expect ending_and_loop(course, :usual) == (97.5, 108.0)
}

test "each loop is the shortest multiple of 6 s that has room for both pauses" {
  (june, hi) = (across_atlantic("see you in june"), across_atlantic("hi"))
  expect Pace.all.map(pace => ending_and_loop(june, pace)) == [(38.25, 48.0), (10.3125, 18.0)]
  expect Pace.all.map(pace => ending_and_loop(hi, pace)) == [(7.0, 12.0), (2.5, 12.0)]
  expect Pace.all.map(pace => ending_and_loop(across_atlantic(""), pace).1) == [6.0, 6.0]

  stack = Course(Chart(Crossing(:europe, :africa)), Message("a".repeat(80)))
  expect Pace.all.map(pace => ending_and_loop(stack, pace).1) == [306.0, 84.0]
}

test "until she has rested for 5 s, a hurried poster has the ordinary one's frames" {
  course = across_atlantic(each("", "i", "hi", "see you in june"))
  [usual, hurried] = Pace.all.map(pace => {
    schedule = Schedule { course, pace }
    schedule.frame_times()
      .map(time => schedule.position_at(time))
      .filter(position => position.rested <= 5000)
  }) else panic("there are two paces")

  expect hurried == usual
  expect hurried.last() == Position { progress: duration(course), rested: 5000 }
}
