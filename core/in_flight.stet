// Remembers which bytes of the latest batch the shore hasn't confirmed yet, and whose they are. An
// item can leave while they're on their way, and its team still has to pay for those that arrive.

import bytes { Bytes }
import ./batch { Piece }
import ./items { Id }
import ./spans { Span, Spans }

// An item's part of the batch.
pub data Sent { team: Int, unconfirmed: Spans }

pub type InFlight { pub readonly items: Map<Id, Sent> = Map() }

pub InFlight is Bytes

// Takes a batch's pieces. Those of one item have to be in order, with gaps between them.
pub fn InFlight.new(pieces: [Piece]) -> InFlight {
  claim result.holds_just(pieces)

  var items = Map<Id, Sent>()
  for at, piece in pieces {
    invariant InFlight { items }.holds_just(pieces[..at])

    edit sent = items.get_or_insert(piece.id, Sent { team: piece.team, unconfirmed: Spans.empty() })
    sent.unconfirmed.push(Span { start: piece.offset, end: piece.offset + piece.size })
  }

  InFlight { items }
}

pub spec fn InFlight.has(self, id: Id, byte: Int) -> Bool {
  @items.get(id) is some(sent) and sent.unconfirmed.has(byte)
}

pub spec fn InFlight.bytes_of(self, id: Id) -> Int {
  if @items.get(id) is some(sent) { spans.bytes_in(sent.unconfirmed.runs) } else { 0 }
}

pub fn InFlight.team_of(self, id: Id) -> Int? { @items.get(id)?.team }

// Whether these are the bytes of the pieces and no others, each under its own team.
pub spec fn InFlight.holds_just(self, pieces: [Piece]) -> Bool {
  (every id: Int {
    every byte: Int {
      @has(id, byte)
        == pieces.any(piece => piece.id == id and piece.offset <= byte < piece.offset + piece.size)
    }
  })
    and every id, sent in @items {
      pieces.any(piece => piece.id == id and piece.team == sent.team)
    }
}

// Removes `size` bytes of an item from `offset` on, and returns how many of them were in flight.
// They may run past the item's end, by any amount.
pub fn InFlight.confirm(edit self, id: Id, offset: Int, size: Int) -> Int {
  require offset >= 0, size >= 1
  claim every other: Int {
    every byte: Int {
      @has(other, byte)
        == ((old self).has(other, byte) and not (other == id and offset <= byte < offset + size))
    }
  }

  claim every other: Int { @team_of(other) == (old self).team_of(other) }
  claim result == (old self).bytes_of(id) - @bytes_of(id)

  edit sent = @items.get(id) else return 0
  room = Size.largest() - offset
  if room <= 0 { return 0 }
  sent.unconfirmed.remove(Span { start: offset, end: offset + min(size, room) })
}
