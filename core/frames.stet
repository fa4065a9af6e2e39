// Decodes what the two chips send. README.md gives each frame's layout.
import crc
import ./drift { Temperature }
import ./units { Angle }

pub const status_size = 7
pub const strain_size = 13
pub const angle_size = 8

// How many samples each chip can queue.
pub const queue_size = 64
pub type Queued = Int where 0 <= it <= queue_size

// A 24-bit reading of the bending gauge. The chip sticks at either end when it's overloaded.
pub type Counts = i32 where -0x80_0000 < it < 0x7f_ffff

pub data Status { timer: u32, queued: Queued }
pub data StrainFrame { stamp: u32, bending: Counts, axial_force: i16, temperature: Temperature }
pub data AngleFrame { stamp: u32, angle: Angle }

const modbus = crc.Crc.of(0xa001)

// A frame ends with its CRC-16/MODBUS, so the CRC of the whole of it is 0.
fn is_intact(frame: [u8]) -> Bool { modbus.update_portable(0xffff, frame) == 0 }

pub fn status(frame: [u8; status_size]) -> Status? {
  if not is_intact(frame) { return none }
  Status { timer: frame.load_le32(0), queued: try Queued.of(frame[4]) }
}

// Returns none if the frame is damaged, or the chip was too loaded, hot or cold to be believed.
pub fn strain(frame: [u8; strain_size]) -> StrainFrame? {
  if not is_intact(frame) { return none }
  StrainFrame {
    stamp: frame.load_le32(0),
    bending: try Counts.of(Int(i8.wrap(frame[6])) * 0x1_0000 + frame.load_le16(4)),
    axial_force: i16.wrap(frame.load_le16(7)),
    temperature: try Temperature.of(i16.wrap(frame.load_le16(9))),
  }
}

// Returns none if the frame is damaged, or the sensor has set either of its two fault bits.
pub fn angle(frame: [u8; angle_size]) -> AngleFrame? {
  word = frame.load_le16(4)
  if not is_intact(frame) or word >= 0x4000 { return none }
  AngleFrame { stamp: frame.load_le32(0), angle: word * 4 }
}
