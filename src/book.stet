// A route book: the streets, entrances and mailboxes of one route, each in walking order, and
// who subscribes to what.
import time { Date }
import ./editions { Editions }
import ./history
import ./subscription { Order, Subscription }

// `code` is the short name that the screen and the pocket list use.
pub data Title { code: Text, name: Text, editions: Frozen<Editions> = Frozen.of(Editions.new()) }

pub data Street { name: Text, notes: List<Text> = [] }
pub data Entrance { name: Text, street: Size, notes: List<Text> = [] }
pub data Mailbox { name: Text, entrance: Size, notes: List<Text> = [] }

// Records refer to each other by their positions in these lists. The places in one street or
// entrance are next to each other, so a later position is later in the walk.
pub data Book {
  name: Text,
  titles: List<Title>,
  streets: List<Street>,
  entrances: List<Entrance>,
  mailboxes: List<Mailbox>,
  // The `takes` lines, as they're written.
  orders: List<Order>,
  // Here a line and its renewals are one subscription.
  subscriptions: List<Subscription>,
}
  where entrances.all(entrance => entrance.street < streets.size)
    and mailboxes.all(mailbox => mailbox.entrance < entrances.size)
    and every i in 1..entrances.size { entrances[i - 1].street <= entrances[i].street }
    and every i in 1..mailboxes.size { mailboxes[i - 1].entrance <= mailboxes[i].entrance }
    and orders.all(order => order.title < titles.size and order.home < mailboxes.size)
    and subscriptions.all(paper => paper.order.title < titles.size)
    and subscriptions.all(paper => paper.order.home < mailboxes.size)
    and subscriptions.all(paper => paper.detours.all(detour => {
      if detour.to is :mailbox(cabin) { cabin < mailboxes.size } else { true }
    }))

// Returns whether each subscription comes out on just the nights that its title does.
pub spec fn follow_editions(papers: [Subscription], titles: [Title]) -> Bool {
  every paper in papers {
    paper.order.title < titles.size
      and identical(paper.editions, titles[paper.order.title].editions)
  }
}

// Returns whether just the subscriptions that carry on a habit have their household's history.
pub spec fn follow_histories(papers: [Subscription]) -> Bool {
  every paper in papers {
    history.is_history_if_carried_on(paper.history, paper.order, papers.map(other => other.order))
  }
}

// Something that a carrier can open or select.
pub type Place = route | street(Size) | entrance(Size) | mailbox(Size)

pub spec fn Place.position(self) -> Int {
  match self {
    :route => 0
    :street(at) | :entrance(at) | :mailbox(at) => at
  }
}

// Returns whether these are all the places one level down from `outer`, each once and in order.
pub spec fn Book.lists(self, places: [Place], outer: Place) -> Bool {
  every inner: Place {
    places.has(inner) == (@has(inner) and @is_parent(outer, inner))
  } and every i in 1..places.size { places[i - 1].position() < places[i].position() }
}

pub spec fn Book.has(self, place: Place) -> Bool {
  match place {
    :route => true
    :street(at) => at < @streets.size
    :entrance(at) => at < @entrances.size
    :mailbox(at) => at < @mailboxes.size
  }
}

// Returns whether a mailbox is this place, or is somewhere inside it.
pub spec fn Book.is_within(self, mailbox: Int, place: Place) -> Bool {
  box = @mailboxes.get(mailbox) else return false
  match place {
    :route => true
    :street(at) => @entrances.get(box.entrance)?.street == at
    :entrance(at) => box.entrance == at
    :mailbox(at) => mailbox == at
  }
}

// Returns whether `outer` is one level up from `inner`.
pub spec fn Book.is_parent(self, outer: Place, inner: Place) -> Bool {
  match inner {
    :route => false
    :street(_) => outer is :route
    :entrance(at) => outer is :street(street) and @entrances.get(at)?.street == street
    :mailbox(at) => outer is :entrance(entrance) and @mailboxes.get(at)?.entrance == entrance
  }
}

pub fn Book.name_of(self, place: Place) -> Str {
  match place {
    :route => @name
    :street(at) => @streets[at].name
    :entrance(at) => @entrances[at].name
    :mailbox(at) => @mailboxes[at].name
  }
}

// Returns the places one level down, in walking order.
pub fn Book.places_in(self, place: Place) -> List<Place> {
  claim @lists(result, place)

  var inner = List<Place>()
  match place {
    :route => for at in 0..@streets.size { inner.push(:street(at)) }
    :street(street) => for at, entrance in @entrances {
      if entrance.street == street { inner.push(:entrance(at)) }
    }
    :entrance(entrance) => for at, mailbox in @mailboxes {
      if mailbox.entrance == entrance { inner.push(:mailbox(at)) }
    }
    :mailbox(_) => {}
  }

  inner
}

// Returns the place one level up.
pub fn Book.around(self, place: Place) -> Place? {
  match place {
    :route => none
    :street(_) => :route
    :entrance(at) => :street(@entrances[at].street)
    :mailbox(at) => :entrance(@mailboxes[at].entrance)
  }
}

// Returns a text such as "Birch Road / 12 A / Andersen", or just the name of a street or the route.
pub fn Book.address_of(self, place: Place) -> Text {
  match @around(place) {
    none | some(:route) => @name_of(place)
    some(outer) => "{@address_of(outer)} / {@name_of(place)}"
  }
}

pub fn Book.notes_of(self, place: Place) -> [Text] {
  match place {
    :route => []
    :street(at) => @streets[at].notes
    :entrance(at) => @entrances[at].notes
    :mailbox(at) => @mailboxes[at].notes
  }
}

// Returns a line such as "No FIN tonight." for each title that has no edition, in the book's order.
pub fn Book.notices(self, tonight: Date) -> List<Text> {
  @titles.filter(title => not title.editions.has(tonight)).map(title => "No {title.code} tonight.")
}

pub fn Book.street_of(self, mailbox: Mailbox) -> Size { @entrances[mailbox.entrance].street }

// Returns a key that sorts places in walking order, with each before the places inside it.
pub fn Book.walking_order(self, place: Place) -> (Int, Int, Int) {
  match place {
    :route => (-1, -1, -1)
    :street(at) => (at, -1, -1)
    :entrance(at) => (@entrances[at].street, at, -1)
    :mailbox(at) => (@street_of(@mailboxes[at]), @mailboxes[at].entrance, at)
  }
}
