import ./core/frames

const quiet = Flaws {
  strain_clock_error: 0.0,
  angle_clock_error: 0.0,
  torque_noise: 0.0,
  angle_noise: 0.0,
}

fn status_of(chip: Chip) -> frames.Status? {
  var frame = [u8(0); 7]
  if Board.read(chip, :status, edit frame) is :done { frames.status(frame) } else { none }
}

test "the chips report the ride, through the gauge's drift" {
  var crank = Crank(Flaws { ..quiet, zero_error: 1.0, zero_slope: 0.05 })
  crank.run(11_000, _ => Truth { turns: -0.25, torque: -50.0, axial_force: 70.0, celsius: 30.0 })
  with Board = edit crank {
    expect Board.latch() == 11_000
    expect status_of(:strain) == frames.Status { timer: u32.wrap(563 - 400_000), queued: 2 }
    var strain = [u8(0); 13], angle = [u8(0); 8]
    expect Board.read(:strain, :sample, edit strain) is :done
    expect Board.read(:angle, :sample, edit angle) is :done
    expect frames.angle(angle)?.angle == 49_152
    expect frames.strain(strain) == frames.StrainFrame {
      stamp: u32.wrap(256 - 400_000),
      bending: factory_zero - 485_000,
      axial_force: 700,
      temperature: 3000,
    }
  }
}

test "a queue holds 64 samples, and a disconnected chip doesn't answer" {
  var crank = Crank()
  crank.run(1_000_000, _ => Truth {})
  crank.set_connected(:strain, false)
  with Board = edit crank {
    _ = Board.latch()
    expect status_of(:strain) is none and status_of(:angle)?.queued == 64
  }
}
