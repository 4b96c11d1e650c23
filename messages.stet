// The messages of the handshake.
//
//     client                    server
//       discover          ->
//                         <-    offer, one for each image that it has
//       request(offer)    ->
//                         <-    confirm or decline
//       renew(offer)      ->
//                         <-    confirm or decline
//       release(offer)    ->
//
// All of them carry the id of their transaction, which the client chooses.

import addr
import json { Json }

// `attempt` is random, to tell this boot attempt from earlier ones and from other machines'.
// `number` counts the attempt's transactions, and then those of the lease that it was granted.
pub data TransactionId { attempt: Text, number: Int }

pub data Image { path: Text, version: Text }

// The server with this name proposes that the client take this address and boot this image.
pub data Offer { server: Text, address: addr.Addr, image: Image }

pub type QueryKind = discover | request(Offer) | renew(Offer) | release(Offer)

// A message from the client. `client` names the machine, as its hardware address does.
pub data Query { transaction: TransactionId, client: Text, kind: QueryKind }

pub type ReplyKind = offer | confirm | decline

pub type LeaseSeconds = Int where 1 <= it <= 4_294_967_295

// A message from a server. One that confirms or declines repeats the offer that it was asked about.
pub data Reply {
  transaction: TransactionId,
  kind: ReplyKind,
  offer: Offer,
  // what a confirmation grants, where none is an endless lease
  lease_seconds: LeaseSeconds? = none,
}

// A transport that carries bytes can use these as its wire format.
Query is Json
Reply is Json
