// One plant's story, which begins with README.md's example. Other scenes go on from its stages.
import ../main { converse, set_up }

pub const readme_example = """
  > line base 1 seats driver required
  > line base 2 seats driver fit SEAT-A 1 45Nm when HEATED and LHD and not SPORT
  > line base 3 wiring loom required when HEATED
  > line base 4 wiring loom fit LOOM-A 1 - when HEATED
  > release base 1 lines 4 from 1
  > line EC-7 1 seats driver retire base/2
  > line EC-7 2 seats driver fit SEAT-B 1 50Nm when HEATED and LHD and not SPORT
  > line EC-7 3 wiring loom retire base/4
  > line EC-7 4 wiring loom fit LOOM-B 1 - when HEATED
  > release EC-7 1 lines 4 from 101
  > order 100 1 HEATED LHD
  > order 101 1 HEATED LHD
  > order 102 1 HEATED LHD SPORT
  > ask 100 seats
  fit 100 seats 1
  driver SEAT-A 1 45Nm base/2 when HEATED and LHD and not SPORT
  > ask 101 wiring
  fit 101 wiring 1
  loom LOOM-B 1 - EC-7/4 when HEATED
  > ask 102 seats
  stop 102 seats 1
  no-match seats driver
  > withdraw EC-7 2
  error started 101
  """

pub const more_orders = """
  > order 103 1 HEATED LHD
  > order 104 1 HEATED LHD TOW
  > order 106 1 HEATED LHD
  """

// EC-8 suits car 102's sport package, but forgets car 104's tow bar.
pub const flawed_draft = """
  > line EC-8 1 seats driver retire EC-7/2
  > line EC-8 2 seats driver fit SEAT-C 1 50Nm when HEATED and LHD and not TOW
  """

pub const forgotten_line =
  "> line EC-8 3 seats driver fit SEAT-B 1 50Nm when HEATED and LHD and TOW"

pub const draft_release = """
  > release EC-8 1 lines 3 from 102
  > ask 102 seats
  fit 102 seats 1
  driver SEAT-C 1 50Nm EC-8/2 when HEATED and LHD and not TOW
  """

// EC-8 is ready to release, and cars 102, 103, 104 and 106 are waiting.
pub fn set_up_mended_draft() {
  for stage in [readme_example, more_orders, flawed_draft, forgotten_line] { converse(stage) }
}

// EC-8 is in force. Cars 103, 104 and 106 are waiting, and so are 1001 to 1250, which will stop.
pub fn set_up_waiting_cars() {
  set_up_mended_draft()
  converse(draft_release)
  for car in 1001..=1250 { set_up("order {car} 1 LHD") }
}
