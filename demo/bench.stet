// A simulated bridge and motor, for the demo and for tests/motors.tests.

import hbridge { CurrentSensor, Milliamps, PwmTimer, Settings }

pub const board = Settings { period: 1000, dead_time: 20, band: 25 }
pub const supply_volts = 12.0
const winding_ohms = 2.0

// Below this current, the ripple crosses zero in each period and the dead time's effect fades.
const ripple_amps = 0.02

// Each read first runs it for one cycle, so it needs no real time to settle.
pub data Bench {
  offset: Milliamps = 0,
  dead_time: u32 = board.dead_time,
  compare: u32 = board.period / 2,
  volts: F64 = 0.0,
  amps: F64 = 0.0,
  back_emf: F64 = 0.0,  // The volts that a turning shaft generates. The demo holds its shaft still.
}

pub Bench is PwmTimer {
  pub fn write_compare(edit self, _device: Path, compare: u32) -> PwmTimer.write_compare {
    @compare = compare
    :done
  }
}

pub Bench is CurrentSensor {
  pub fn read_current(edit self, _device: Path) -> CurrentSensor.read_current {
    lost_ticks = F64(@dead_time) * (@amps / ripple_amps).clamp(-1.0, 1.0)
    @volts = supply_volts * (2.0 * (F64(@compare) - lost_ticks) / F64(board.period) - 1.0)

    // The winding's inductance lets the current move only part of the way in a cycle.
    @amps += 0.05 * ((@volts - @back_emf) / winding_ohms - @amps)
    :milliamps((@amps * 1000.0 + F64(@offset)).round().to_int() else return :failed)
  }
}
