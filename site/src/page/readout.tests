import shading { vec2 }

test "a sieve that's held over the fruit until it's empty says so, and every count is in its place" {
  set_time_limit(120s)
  var session = Game(1)
  berry = session.world.bake.pieces[0]
  session.world.hand.goal.at = vec2(-20, 24)
  seen = session.view.project(shading.Vec3.of(berry.at, 61))
  session.handle(:point((seen - session.view.camera.top_left) / session.view.camera.size))
  session.handle(:press)
  for _ in 0..1700 { session.step() }

  (shown, room) = (Readout.of(session), session.world.room)
  expect shown.status == "That sieve is empty. Sweep the table, or fetch a new cake"
  expect shown.grains.all(count => count > 0)
  expect shown.grains == [
    6_000_000,
    room.stencil.load.tally.of(:sugar),
    room.on_cake.tally.of(:sugar),
    room.on_table.tally.of(:sugar),
    room.dissolved.of(:sugar),
  ]
}

expect words_for(:landslide(1)) == "A landslide! 1 grain slid onto the cake."
