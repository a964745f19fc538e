// What nodes send one another.
import addr { Endpoint }
import ./candidates { NodeId, Offer, Path }
import ./checklist { Standing }

// `path` is the one that the sender means to test, and `standing` is the sender's on that path.
pub data Check { path: Path, standing: Standing }

// `path` is the check's, and `arrived_by` is the path that the check really took.
pub data Answer { path: Path, arrived_by: Path, standing: Standing }

pub type Body =
  | where_am_i
  | you_are_at(Endpoint)
  | offer(Frozen<Offer>)  // One copy serves all the neighbors that it's sent through.
  | got_offer
  | check(Check)
  | answer(Answer)
  | application_data(Path)

// A packet names its recipient, because a private address may lead to some other node.
pub data Packet {
  sender: NodeId,
  recipient: NodeId,
  relay: NodeId? = none,  // the neighbor that's to pass it on
  round: Int,
  body: Body,
}

pub data Datagram { destination: Endpoint, packet: Packet }

// Why a node did nothing with a packet.
pub type Ignored =
  | wrong_node
  | unknown_recipient  // The relay hasn't heard from that peer.
  | other_round
  | too_early  // The peers haven't finished swapping offers.
  | unchecked_path

// What a node does with a packet.
pub type Reaction = accepted | send(Datagram) | ignored(Ignored)
