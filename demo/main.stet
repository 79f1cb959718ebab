// Moves an actor's kick to a robot whose joints have other names, orders and rest rotations, and
// whose knee doesn't bend as far.
import retarget { Angles, Frame, Joint, Limits, Range, Skeleton }

fn actor() -> Skeleton {
  Skeleton([
    Joint { name: "Hips", order: :zxy },
    Joint { name: "LeftUpLeg", parent: "Hips", order: :zxy },
    Joint { name: "LeftLeg", parent: "LeftUpLeg", order: :zxy },
  ])
}

// Its leg's axes are a quarter turn from the actor's, so it bends about z where the actor uses x.
fn robot() -> Skeleton {
  hinge = Limits { x: Range(0.0, 0.0), y: Range(0.0, 0.0), z: Range(0.0, 110.0) }
  Skeleton([
    Joint { name: "thigh", order: :xyz, rest: Angles { y: 90.0 } },
    Joint { name: "knee", parent: "thigh", order: :xyz, rest: Angles { z: 10.0 }, limits: hinge },
    Joint { name: "ankle", parent: "knee", order: :xyz, rest: Angles { z: -10.0 } },
  ])
}

fn kick(thigh: F64, knee: F64) -> Frame { [Angles {}, Angles { x: thigh }, Angles { x: knee }] }

fn show(angles: Angles) -> Text {
  [angles.x, angles.y, angles.z].map(degrees => degrees.to_fixed(0).pad_start(4)).join("")
}

fn main() {
  frames = [kick(0.0, 0.0), kick(20.0, 70.0), kick(30.0, 130.0), kick(-60.0, 5.0)]
  clip = retarget.transfer(actor(), robot(), [("LeftUpLeg", "thigh"), ("LeftLeg", "knee")], frames)

  for joint in clip.report.joints {
    match joint.motion {
      :follows(source) => Console.print("{joint.name} follows {source}")
      :at_rest => Console.print("{joint.name} stays at rest")
    }
  }

  Console.print("not used: {clip.report.unused_sources.join(", ")}")
  for number, frame in clip.frames { Console.print("frame {number}:{frame.map(show).join(" |")}") }
  for hit in clip.report.hits {
    Console.print(
      "frame {hit.frame}: {hit.joint} hit a limit on {hit.axes}, wanting{show(hit.wanted)}"
    )
  }
}
