import ../testing/sample_plans { corridor, made_late }
import ./hall { Pew, Speaker, whole }
import ./hearing { hear }
import ./plan { Plan }
import ./proposal { scene_of }

const settings = [Setting { delay: 10_000 }, Setting { delay: 60_000, trim: -60 }]

fn scene_in(plan: Plan) -> Scene { scene_of(plan, plan.services[0]) }
fn taps_in(plan: Plan) -> List<Tap> { taps(hear(plan, scene_in(plan), settings, plan.pews[0], 0)) }

test "each wavefront sets out when its delay is over" {
  radii = [50_000, 70_000].map(elapsed => {
    wavefronts(scene_in(corridor()), settings, elapsed).map(front => whole(front.radius))
  })

  expect radii == [[1716, 1373], [2403, 2059, 343]]
}

expect last_arrival(scene_in(corridor()), settings) == 97_409

test "a speaker that's late by itself is watched and heard that much later, and no fainter" {
  plan = made_late(corridor(), [0, 15_000])
  radii = [70_000, 85_000].map(elapsed => {
    wavefronts(scene_in(plan), settings, elapsed).map(front => whole(front.radius))
  })

  expect radii == [[2403, 2059], [2917, 2574, 343]]
  expect last_arrival(scene_in(plan), settings) == 104_136
  expect taps_in(plan).map(tap => whole(tap.seconds * 10_000.0)) == [874, 974, 1041]
  expect taps_in(plan).map(tap => tap.gain) == taps_in(corridor()).map(tap => tap.gain)
}

test "the clap is played at each arrival, and 6 dB down is half as strong" {
  [voice, main, fill] = taps_in(corridor()) else panic("there are three sources")
  expect main.seconds.is_near(0.0974, 0.0001) and fill.seconds.is_near(0.0891, 0.0001)
  expect (fill.gain / main.gain).is_near(0.5, 0.01)
  expect (voice.gain + main.gain + fill.gain).is_near(1.0, 0.0001)
}

test "a speaker on the preacher's left is in a listener's right ear, until the pew turns round" {
  var plan = corridor()
  plan.put_speaker(Speaker { ..plan.speakers[1], place: Place { x: 3000, y: 0 } })
  expect taps_in(plan).map(tap => whole(tap.pan)) == [0, 0, 1]

  plan.put_pew(Pew { ..plan.pews[0], place: Place { x: 3000, y: 500, angle: 180 } })
  expect taps_in(plan).map(tap => whole(tap.pan)) == [0, 0, -1]
}
