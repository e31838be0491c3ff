test "a shared bed isn't taken to be dozing while a thread in it sleeps for good" {
  var dorm = Dorm.new()
  waker = tasks.Notify.new()
  dorm.lie_down(0, waker, false)
  dorm.lie_down(0, waker, true)
  expect dorm.beds[0].state == :asleep
}
