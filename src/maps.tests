import ./capacities { Capacities }
import ./plan
import ./worlds { Row, World, section }

fn maps_of(world: World, digging: units.Tonnes) -> List<Text> {
  mine = world.mine()
  draw(
    mine,
    fate.fates(mine, plan.make(mine, Capacities { digging: [digging], plant: [digging] }).years),
  )
}

test "each block is marked, and a layer of untouched waste is skipped" {
  world = World { ..section(["....... ..", ".9.1.0..99", ".........."]), protected: [(10, 1)] }
  expect maps_of(world, 30)[1..] == [
    "Layer 1: 30 t of waste and 0 t of ore dug, 0 t of ore left\n"
      + "1  1 2 2 . . . .   . #\n"
      + "   1       5         10\n",
    "Layer 2: 0 t of waste and 10 t of ore dug, 40 t of ore left\n"
      + "1  . 2*. $ . - . . p P\n"
      + "   1       5         10\n",
  ]
}

test "y grows up the page, and cells widen for the tenth year" {
  rows = List.filled_by(10, at => Row {
    x: at % 5 + 1,
    y: at / 5 + 9,
    layer: 7,
    tonnes: 10,
    percent: 40 - at,
  })

  expect maps_of(World { rows }, 10)[1]
    == "Layer 7: 0 t of waste and 100 t of ore dug, 0 t of ore left\n"
      + "10   6* 7* 8* 9*10*\n"
      + " 9   1* 2* 3* 4* 5*\n"
      + "     1           5\n"
}

test "barren ground has no maps, and no key" { expect maps_of(section(["..."]), 10).is_empty() }

expect ruler(-1001, -995, 2) == "-1001       -995"
