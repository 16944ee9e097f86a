// A route book: the streets, entrances and mailboxes of one route, each in walking order.

pub data Street { name: Text, notes: List<Text> = [] }
pub data Entrance { name: Text, street: Size, notes: List<Text> = [] }
pub data Mailbox { name: Text, entrance: Size, notes: List<Text> = [] }

// Records refer to each other by their positions in these lists.
pub data Book {
  name: Text,
  streets: List<Street>,
  entrances: List<Entrance>,
  mailboxes: List<Mailbox>,
}
  where entrances.all(entrance => entrance.street < streets.size)
    and mailboxes.all(mailbox => mailbox.entrance < entrances.size)

// Something that a carrier can open or select.
pub type Place = route | street(Size) | entrance(Size) | mailbox(Size)

pub fn Book.name_of(self, place: Place) -> Str {
  match place {
    :route => @name
    :street(at) => @streets[at].name
    :entrance(at) => @entrances[at].name
    :mailbox(at) => @mailboxes[at].name
  }
}

// Returns the places one level down, in walking order.
pub fn Book.places_in(self, place: Place) -> List<Place> {
  var inner = List<Place>()
  match place {
    :route => for at in 0..@streets.size { inner.push(:street(at)) }
    :street(street) => for at, entrance in @entrances {
      if entrance.street == street { inner.push(:entrance(at)) }
    }
    :entrance(entrance) => for at, mailbox in @mailboxes {
      if mailbox.entrance == entrance { inner.push(:mailbox(at)) }
    }
    :mailbox(_) => {}
  }

  inner
}
