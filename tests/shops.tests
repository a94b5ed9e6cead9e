// The tables of a shop that starts to screen its orders before it packs them.
import inflight { Definition }
import ./helpers { machine }

pub const basics: List<Str> = [
  "placed note placed",
  "placed pay paid charge",
  "paid cancel canceled refund",
  "packed ship shipped",
]

pub const packing: List<Str> = ["paid pack packed label"]
pub const screening: List<Str> = ["paid screen cleared fraud_check", "cleared pack packed label"]
pub const unpacking: List<Str> = ["packed unpack paid"]

pub fn shop(version: Str, rows: [Str]) -> Definition { machine(version, basics + rows) }
