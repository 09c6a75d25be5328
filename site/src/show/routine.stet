// Things that the gentleman can be asked to do by himself.
import ../rules/pose { Pose, at_ease }
import ../shape/vector { eased }

// He says the `opening` as he starts, and the `boast` if he finishes with nothing broken.
pub table Routine | label: Str           | opening: Str         | boast: Str {
  duchess         | "Greet the Duchess"  | "Your Grace."        | "Impeccable."
  sixpence        | "Pick up a sixpence" | "I say, a sixpence!" | "It can stay there."
  cab             | "Hail a cab"         | "Cabbie! Cabbie!"    | "I prefer to walk."
  exercises       | "Morning exercises"  | "And one, and two…"  | "Fit as a fiddle."
}

// He takes `seconds` to move into the pose, and then stays in it for `pause` more.
data Step { pose: Pose, seconds: F64 = 0.9, pause: F64 = 0.0 }

const rise = Step { pose: at_ease, seconds: 0.7 }

fn Routine.steps(self) -> List<Step> {
  match self {
    :duchess => [
      Step { pose: Pose { bow: 0.3 }, seconds: 0.5, pause: 0.1 },
      rise,
      Step { pose: Pose { bow: 0.68 }, pause: 2.2 },
      Step { pose: Pose { bow: 1.0 }, pause: 2.0 },
      rise,
    ]
    :sixpence => [
      Step { pose: Pose { bow: 0.15, squat: 0.5 }, pause: 0.5 },
      Step { pose: Pose { bow: 0.25, squat: 1.0 }, seconds: 1.4, pause: 2.4 },
      rise,
    ]
    :cab => [
      Step { pose: Pose { reach: 0.6 }, seconds: 0.5 },
      Step { pose: Pose { reach: 0.3 }, seconds: 0.4 },
      Step { pose: Pose { reach: 1.0 }, pause: 1.0 },
      Step { pose: Pose { bow: -0.6, reach: 1.0 }, pause: 1.6 },
      rise,
    ]
    :exercises => [
      Step { pose: Pose { bow: -0.3, reach: 0.6 }, seconds: 1.1, pause: 1.3 },
      Step { pose: Pose { squat: 0.55 }, seconds: 1.1, pause: 1.3 },
      Step { pose: Pose { bow: 1.0, squat: 0.3 }, seconds: 1.6, pause: 1.8 },
      rise,
    ]
  }
}

// His pose this long after he began, or none once he has finished.
pub fn Routine.pose_at(self, seconds: F64) -> Pose? {
  var from = at_ease, left = seconds
  for step in @steps() {
    if left < step.seconds + step.pause {
      return from + (step.pose - from) * eased(left / step.seconds)
    }

    left -= step.seconds + step.pause
    from = step.pose
  }

  none
}

test "a routine eases from pose to pose, pauses, and ends" {
  expect Routine.duchess.pose_at(0.25) == Pose { bow: 0.15 }
  expect Routine.duchess.pose_at(0.55) == Pose { bow: 0.3 }
  expect Routine.duchess.pose_at(6.0) == Pose { bow: 1.0 }
  expect Routine.duchess.pose_at(8.1) is none
}
