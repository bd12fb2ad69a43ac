// Where each incident grows on the dog. The story runs from the topknot to the tail.

pub type Region = head | mane | body | ankles | tail

// These are in the units of the scene, which is 900 by 600.
pub data Spot { region: Region, x: F64, y: F64, radius: F64 }

fn spot(region: Region, x: F64, y: F64, radius: F64) -> Spot { Spot { region, x, y, radius } }

pub const spots: List<Spot> = [
  spot(:head, 336.0, 76.0, 45.0),
  spot(:head, 402.0, 96.0, 42.0),
  spot(:head, 402.0, 172.0, 42.0),
  spot(:mane, 470.0, 202.0, 48.0),
  spot(:mane, 366.0, 254.0, 48.0),
  spot(:mane, 446.0, 280.0, 52.0),
  spot(:mane, 392.0, 338.0, 50.0),
  spot(:ankles, 388.0, 434.0, 38.0),
  spot(:ankles, 464.0, 438.0, 39.0),
  spot(:body, 540.0, 250.0, 50.0),
  spot(:body, 486.0, 354.0, 46.0),
  spot(:body, 562.0, 334.0, 48.0),
  spot(:body, 618.0, 260.0, 48.0),
  spot(:body, 636.0, 340.0, 42.0),
  spot(:body, 696.0, 270.0, 50.0),
  spot(:body, 710.0, 352.0, 48.0),
  spot(:ankles, 664.0, 436.0, 38.0),
  spot(:ankles, 744.0, 438.0, 39.0),
  spot(:tail, 766.0, 214.0, 38.0),
  spot(:tail, 808.0, 130.0, 54.0),
]
