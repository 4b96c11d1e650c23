// The client side of a small network boot handshake.

pub module

import ./messages
import ./ranking

pub type TransactionId = messages.TransactionId
pub type Image = messages.Image
pub type Offer = messages.Offer
pub type Query = messages.Query
pub type QueryKind = messages.QueryKind
pub type Reply = messages.Reply
pub type ReplyKind = messages.ReplyKind
pub type Preferences = ranking.Preferences
