import ../rules/kitchen { supply }
import ../rules/powder { Powder }
import ../world { Verdict }

fn work_for(edit baker: Baker, edit world: World, seconds: Int) -> List<Verdict> {
  var verdicts = List<Verdict>()
  for _ in 0..seconds * 60 {
    baker.step(edit world)
    world.step()
    if world.take_verdict() is some(verdict) { verdicts.push(verdict) }
  }

  verdicts
}

test "left alone, the baker decorates cake after cake in several colors" {
  set_time_limit(5m)
  var world = World(1), baker = Baker(edit world)
  var verdicts = List<Verdict>(), most_colors = Map<Text, Int>()
  for _ in 0..290 {
    verdicts.append(work_for(edit baker, edit world, 1))
    colors = Powder.all.count(powder => world.room.on_cake.tally.of(powder) > 10_000)
    most_colors[world.bake.flavor.name] =
      max(most_colors.get(world.bake.flavor.name) else 0, colors)
    expect Powder.all.all(powder => world.room.in_sieve.of(powder) > supply / 2)
  }

  expect ["sponge", "fudge", "cheesecake", "velvet"].all(flavor => most_colors.get(flavor) == 3)
  expect verdicts.count(verdict => verdict == :crisp) >= 4
  expect verdicts.any(verdict => verdict is :landslide(_))
}

test "a baker who's interrupted at any point leaves things level and in sight, and can start again" {
  set_time_limit(5m)
  var world = World(1), baker = Baker(edit world)
  _ = work_for(edit baker, edit world, each(1, 5, 12, 16, 24, 25, 27, 29))
  baker.stop(edit world)
  _ = work_for(edit baker, edit world, 2)
  expect baker.doing(world) is none and world.room.hold.tilt == 0 and world.knife is none
  expect world.cake_away.amount == 0 and world.paper_away.amount == 0 and world.sieves.aim is none

  baker.resume(edit world)
  expect not work_for(edit baker, edit world, 30).is_empty()
}
