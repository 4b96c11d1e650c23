// Values that the tests of several modules share.

import ./messages { Image, Offer, TransactionId }

// An offer of the address 10.0.0.50.
pub fn offer_from(server: Str, version: Str = "1.0") -> Offer {
  Offer { server, address: :v4(0x0a00_0032), image: Image { path: "os.img", version } }
}

pub fn id(number: Int, attempt: Str = "this") -> TransactionId { TransactionId { attempt, number } }
