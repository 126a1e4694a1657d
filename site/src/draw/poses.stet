// How a resident holds themselves at each moment of a pastime.
import ../life/census { Pastime }
import ../life/layout { Point }

// Hands are placed as on a doll, which faces right with the origin between its feet.
pub data Pose {
  shift: Point = Point {},
  lean: F64 = 0.0,
  back_hand: Point = Point(-13.0, -21.0),
  front_hand: Point = Point(13.0, -21.0),
  stride: F64 = 0.0,
  // How much of them is under the bathwater, or behind a table.
  sunk: F64 = 0.0,
  // The outline of something that's in the front hand.
  prop: Literal? = none,
}

pub fn walking(time: F64) -> Pose {
  swing = (time * 11.0).sin()
  Pose {
    shift: Point(0.0, -2.0 * swing.abs()),
    lean: 0.06,
    back_hand: Point(-12.0 + 4.0 * swing, -22.0),
    front_hand: Point(12.0 - 4.0 * swing, -22.0),
    stride: 7.0 * swing,
  }
}

// On tiptoe, with a present for a friend.
pub fn sneaking(time: F64) -> Pose {
  Pose {
    ..walking(time),
    lean: 0.25,
    front_hand: Point(16.0, -33.0),
    prop: "M-3-10h11v10h-11ZM2.5-10l-4-4v4ZM2.5-10l4-4v4Z",
  }
}

pub fn of(pastime: Pastime, time: F64) -> Pose {
  (slow, quick) = ((time * 2.0).sin(), (time * 6.5).sin())
  match pastime {
    :stir => Pose {
      lean: 0.04 * slow,
      front_hand: Point(22.0 + 3.0 * quick, -38.0),
      prop: "M-2-5h2l9 16h-2Z",
    }
    :pound => Pose {
      shift: Point(4.0, 0.0),
      front_hand: Point(19.0, -38.0 + 7.0 * quick),
      prop: "M-1.5-20h3v27l2 7h-7l2-7Z",
    }
    :sleep => Pose {
      shift: Point(29.0 + slow, -15.0),
      lean: -1.33 + 0.02 * slow,
      front_hand: Point(5.0, -24.0),
      back_hand: Point(-9.0, -52.0),
    }
    :doze => Pose { lean: 0.2 + 0.08 * slow }
    :drum => Pose {
      lean: 0.1,
      back_hand: Point(12.0, -34.0 - 5.0 * quick),
      front_hand: Point(20.0, -34.0 + 5.0 * quick),
    }
    :trumpet => Pose {
      lean: -0.1 + 0.08 * slow,
      front_hand: Point(14.0, -42.0),
      prop: "M-8-3h13l8-5v13l-8-5h-13Z",
    }
    :sing => Pose {
      lean: 0.08 * slow,
      back_hand: Point(-18.0, -44.0 - 6.0 * slow),
      front_hand: Point(12.0, -34.0),
    }
    :bathe => Pose {
      sunk: 26.0,
      back_hand: Point(-19.0, -28.0),
      front_hand: Point(15.0 + 3.0 * quick, -50.0),
      prop: "M-1 2v-11h-3v-8h6v19Z",
    }
    :argue => Pose {
      lean: 0.07 * slow,
      front_hand: Point(17.0, -38.0 - 12.0 * max(0.0, slow) + 2.0 * quick),
    }
    :vote => Pose {
      sunk: 22.0,
      back_hand: Point(-10.0, -24.0),
      front_hand: Point(13.0, -25.0 - 32.0 * (3.0 * slow - 1.5).clamp(0.0, 1.0)),
    }
    :sit => Pose {
      lean: 0.04 * slow,
      back_hand: Point(-8.0, -22.0),
      front_hand: Point(9.0, -24.0),
      prop: "M-4-9h8v10h-8Z",
    }
    :dance => Pose {
      shift: Point(2.0 * slow, -3.0 * quick.abs()),
      lean: 0.16 * quick,
      back_hand: Point(-17.0, -44.0 + 11.0 * quick),
      front_hand: Point(17.0, -44.0 - 11.0 * quick),
      stride: 4.0 * quick,
    }
    :dine => Pose {
      lean: 0.08,
      front_hand: Point(15.0 - 5.0 * slow, -34.0 - 7.0 * slow),
      prop: "M-5-3l9 2v1.5l-9-1Z",
    }
    :water => Pose {
      lean: 0.1 + 0.06 * slow,
      front_hand: Point(13.0, -30.0),
      prop: "M-4 0h8v4l7-3-7 7h-8Z",
    }
    :sew => Pose { lean: 0.14, front_hand: Point(17.0 + 2.0 * quick, -27.0), stride: 2.0 * quick }
    :pose => Pose {
      lean: 0.05 * slow,
      back_hand: Point(-20.0, -33.0 + slow),
      front_hand: Point(20.0, -33.0 - slow),
    }
    :snip => Pose {
      front_hand: Point(16.0 + 2.0 * quick, -52.0 + 3.0 * slow),
      prop: "M-2-3l10 6-1 1-9-5ZM-2 3l10-6-1-1-9 5Z",
    }
    :jump => Pose {
      shift: Point(0.0, -13.0 * max(0.0, quick)),
      back_hand: Point(-16.0, -40.0 - 11.0 * quick),
      front_hand: Point(16.0, -40.0 - 11.0 * quick),
    }
    :gaze => Pose { lean: 0.03 * slow }
    :graze => Pose { lean: max(0.0, slow) * (0.45 + 0.15 * quick) }
  }
}
