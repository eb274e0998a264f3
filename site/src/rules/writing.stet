// All that's written on a card, and so all that its link carries.
import ./crossing { Crossing }
import ./names { Names }

pub data Writing { crossing: Crossing, typed: Text, names: Names }

// An answer goes the other way, and starts with no message.
pub fn Writing.reply(self) -> Writing {
  Writing { crossing: @crossing.leaving(@crossing.to), typed: "", names: @names.exchanged() }
}
