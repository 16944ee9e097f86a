// A plain model of the spec, and the route books that are generated from it. It uses none of the
// program's code, and has its own calendar. agreement.tests compares the program with it.

// There are few of each, so that orders and plans often meet.
pub type Day = Int where 0 <= it <= 13
pub type Door = Int where 0 <= it <= 7
pub type Paper = Int where 0 <= it <= 2
type Name = Int where 0 <= it <= 1
type Weekday = Int where 0 <= it <= 6
type FewCopies = Int where 1 <= it <= 3

// The dates of the fourteen days. `weekday` is the first one's, with 0 for Monday.
pub table Fortnight | year: Int | month: Int | day: Int | month_size: Int | weekday: Int {
  new_year          | 2026      | 12         | 26       | 31              | 5
  leap_day          | 2028      | 2          | 23       | 29              | 2
  no_leap_day       | 2100      | 2          | 21       | 28              | 6
  into_1970         | 1969      | 12         | 25       | 31              | 3
  end_of_calendar   | 9999      | 12         | 18       | 31              | 5
}

// Returns the year, the month and the day of the month.
fn Fortnight.date(self, day: Int) -> (Int, Int, Int) {
  over = @day + day - @month_size
  if over <= 0 { return (@year, @month, @day + day) }
  if @month == 12 { (@year + 1, 1, over) } else { (@year, @month + 1, over) }
}

pub fn Fortnight.written(self, day: Int) -> Text {
  (year, month, date) = @date(day)
  "{year}-{month.zero_pad(2)}-{date.zero_pad(2)}"
}

pub fn Fortnight.weekday_of(self, day: Int) -> Int { (@weekday + day).floor_mod(7) }

const weekday_names = ["Mon", "Tue", "Wed", "Thu", "Fri", "Sat", "Sun"]

const weekday_plurals = [
  "Mondays", "Tuesdays", "Wednesdays", "Thursdays", "Fridays", "Saturdays", "Sundays",
]

const month_names = ["Jan", "Feb", "Mar", "", "", "", "", "", "", "", "", "Dec"]

// Returns a text such as "Wed 6 Jan 2027".
pub fn Fortnight.spoken(self, day: Int) -> Text {
  (year, month, date) = @date(day)
  "{weekday_names[@weekday_of(day)]} {date} {month_names[month - 1]} {year}"
}

pub type Days = daily | range(Weekday, Weekday) | two(Weekday, Weekday)

fn Days.text(self) -> Text {
  match self {
    :daily => "daily"
    :range(first, last) => "{weekday_names[first]}-{weekday_names[last]}"
    :two(one, other) => "{weekday_names[one]},{weekday_names[other]}"
  }
}

fn Days.has(self, weekday: Int) -> Bool {
  match self {
    :daily => true
    :range(first, last) if first <= last => first <= weekday <= last
    :range(first, last) => weekday >= first or weekday <= last
    :two(one, other) => weekday == one or weekday == other
  }
}

fn Days.spoken(self) -> Text {
  days = List.filled_by(7, weekday => weekday).filter(weekday => @has(weekday))
  if days.size == 7 { "daily" } else { days.map(weekday => weekday_names[weekday]).join(" ") }
}

pub data Takes {
  door: Door,
  paper: Paper,
  copies: FewCopies,
  days: Days,
  from: Day?,
  through: Day?,
}

fn Takes.has(self, day: Int) -> Bool { (@from else day) <= day <= (@through else day) }

fn Takes.renews(self, other: Takes) -> Bool {
  (@door, @paper, @copies) == (other.door, other.paper, other.copies)
    and other.through is some(end)
    and @from == end + 1
    and every weekday in 0..7 { @days.has(weekday) == other.days.has(weekday) }
}

pub type Kind = hold | move(Door) | forward(Name)

// A plan that has no length has no end.
pub data Plan { door: Door, only: Paper?, kind: Kind, from: Day, length: Day? }

fn Plan.through(self) -> Int? { min(@from + try @length, 13) }
fn Plan.has(self, day: Int) -> Bool { @from <= day <= (@through() else day) }

fn Plan.is_for(self, takes: Takes) -> Bool {
  @door == takes.door and (@only else takes.paper) == takes.paper
}

// A `no edition` line.
pub data Missing { paper: Paper, day: Day }

const street_names = ["Oak", "Elm"]
const towns = ["Rome", "Oslo"]

// Names repeat, so a street may be walked twice, and so may an entrance.
pub type Stride = mailbox | entrance(Name) | street(Name) | empty_entrance | empty_street

// A place, with the depth 0 for the route, 1 for a street, 2 for an entrance and 3 for a mailbox.
// `number` counts the places of that depth, and `doors` are the mailboxes in it.
pub data Spot { depth: Int, number: Size, name: Text, address: Text, doors: List<Int> = [] }

pub data Model {
  fortnight: Fortnight,
  // These are in walking order, with each before the places inside it.
  spots: List<Spot> = [Spot { depth: 0, number: 0, name: "Route", address: "Route" }],
  orders: List<Takes> = [],
  plans: List<Plan> = [],
  missing: List<Missing> = [],
  // Whether the carrier is looking at the news view.
  is_news: Bool = false,
}

// Lays out a route, which always has a mailbox.
pub fn Model.new(fortnight: Fortnight, strides: [Stride]) -> Model {
  var model = Model { fortnight }
  for stride in [Stride.street(0)] + strides.first_items(7) {
    match stride {
      :mailbox => {}
      :entrance(name) => model.add_spot(2, "E{name}")
      :street(name) => {
        model.add_spot(1, street_names[name])
        model.add_spot(2, "E0")
      }
      :empty_entrance => {
        model.add_spot(2, "Locked")
        model.add_spot(2, "E1")
      }
      :empty_street => {
        model.add_spot(1, "Ash")
        model.add_spot(1, "Oak")
        model.add_spot(2, "E1")
      }
    }

    entrance = model.spots[model.latest(2)].address
    namesakes = model.spots.count(spot => spot.depth == 3 and spot.address.starts_with(entrance))
    model.add_spot(3, "Door {namesakes}")
  }

  model
}

fn Model.latest(self, depth: Int) -> Size {
  @spots.find_last_where(spot => spot.depth == depth) else panic("a place is inside another")
}

fn Model.add_spot(edit self, depth: Int, name: Str) {
  number = @spots.count(spot => spot.depth == depth)
  address = if depth == 1 { copy name } else { "{@spots[@latest(depth - 1)].address} / {name}" }
  @spots.push(Spot { depth, number, name, address })
  if depth == 3 {
    for level in 0..=3 { @spots[@latest(level)].doors.push(number) }
  }
}

pub fn Model.doors(self) -> [Int] { @spots[0].doors }

fn Model.address(self, door: Int) -> Text { @spots.filter(spot => spot.depth == 3)[door].address }

// Turns a generated door into one that this route has.
fn Model.fitted(self, door: Door) -> Door { door % @doors().size }

pub fn Model.with_order(self, takes: Takes) -> Model {
  Model { ..self, orders: @orders + [Takes { ..takes, door: @fitted(takes.door) }] }
}

pub fn Model.with_plan(self, plan: Plan) -> Model {
  kind = if plan.kind is :move(door) { Kind.move(@fitted(door)) } else { plan.kind }
  Model { ..self, plans: @plans + [Plan { ..plan, door: @fitted(plan.door), kind }] }
}

// Returns whether the program has to accept this book. Otherwise it has to refuse it.
pub fn Model.is_valid(self) -> Bool {
  @orders.all(takes => (takes.from else 0) <= (takes.through else 13))
    and @plans.all(plan => @orders.any(takes => plan.is_for(takes)))
    and @plans.all(plan => plan.kind != :move(plan.door))
    and @plans.all(plan => @plans.all(other => not @clash(plan, other)))
}

fn Model.clash(self, plan: Plan, other: Plan) -> Bool {
  if plan.kind == other.kind or plan.kind is :hold or other.kind is :hold { return false }
  @orders.any(takes => plan.is_for(takes) and other.is_for(takes))
    and any day in 0..14 { plan.has(day) and other.has(day) }
}

pub fn Model.text(self) -> Text {
  var text = ""
  for spot in @spots {
    text.add("{["route", "street", "entrance", "mailbox"][spot.depth]} {spot.name}\n")
    if spot.depth == 0 {
      text.add("title T0 Zero\ntitle T1 One\ntitle T2 Two\n" + @no_edition_lines())
    }

    if spot.depth < 3 { continue }
    for plan in @plans.filter(plan => plan.door == spot.number) { text.add(@plan_line(plan)) }
    for takes in @orders.filter(takes => takes.door == spot.number) { text.add(@order_line(takes)) }
  }

  text
}

fn Model.no_edition_lines(self) -> Text {
  @missing.map(line => "no edition T{line.paper}{@term("on", line.day)}\n").join("")
}

fn Model.term(self, name: Str, day: Int?) -> Text {
  if day is some(known) { " {name} {@fortnight.written(known)}" } else { "" }
}

fn Model.order_line(self, takes: Takes) -> Text {
  dates = @term("from", takes.from) + @term("through", takes.through)
  "takes T{takes.paper} {takes.days.text()} copies {takes.copies}{dates}\n"
}

fn Model.plan_line(self, plan: Plan) -> Text {
  only = if plan.only is some(paper) { " only T{paper}" } else { "" }
  terms = @term("from", plan.from) + @term("through", plan.through()) + only
  match plan.kind {
    :hold => "hold{terms}\n"
    :move(door) => "move{terms} to {@address(door)}\n"
    :forward(town) => "forward{terms} to {towns[town]}\n"
  }
}

// Returns the orders as if each renewal had been written by extending the line that it renews.
pub fn Model.unbroken_orders(self) -> List<Takes> {
  var unbroken = List<Takes>()
  for takes in @orders.sorted_by(takes => (takes.from else -1, -(takes.through else 14))) {
    if unbroken.find_where(earlier => takes.renews(earlier)) is some(at) {
      unbroken[at].through = takes.through
    } else {
      unbroken.push(takes)
    }
  }

  unbroken
}

// Returns whether any of this household's lines for this title has a day in its dates.
fn Model.is_subscribed(self, takes: Takes, day: Int) -> Bool {
  @orders.any(other => other.door == takes.door and other.paper == takes.paper and other.has(day))
}

fn Model.is_due(self, takes: Takes, day: Int) -> Bool {
  takes.has(day) and takes.days.has(@fortnight.weekday_of(day))
}

fn Model.is_planned(self, takes: Takes, kind: Kind, day: Int) -> Bool {
  @plans.any(plan => plan.is_for(takes) and plan.kind == kind and plan.has(day))
}

// What's to be done with a paper on a day, whether or not it's due.
fn Model.kind_on(self, takes: Takes, day: Int) -> Kind {
  if @is_planned(takes, :hold, day) { return :hold }
  @plans.first_where(plan => plan.is_for(takes) and plan.has(day))?.kind else :move(takes.door)
}

pub fn Model.has_edition(self, paper: Int, day: Int) -> Bool {
  not @missing.any(line => line.paper == paper and line.day == day)
}

// Returns whether a paper goes to a door on a day, if it comes out.
fn Model.would_go_to(self, takes: Takes, door: Int, day: Int) -> Bool {
  @is_due(takes, day) and @kind_on(takes, day) is :move(to) and to == door
}

fn Model.goes_to(self, takes: Takes, door: Int, day: Int) -> Bool {
  @has_edition(takes.paper, day) and @would_go_to(takes, door, day)
}

// Returns the door that gets a household's copies of a title on a day, if any does.
pub fn Model.stop_for(self, home: Int, paper: Int, day: Int) -> Int? {
  lines = @lines_on(home, paper, day)
  @doors().first_where(door => lines.any(takes => @goes_to(takes, door, day)))
}

// Returns the copies of a title that a door gets on a day, if it comes out.
fn Model.would_get(self, door: Int, paper: Int, day: Int) -> Int {
  @orders.sum(takes => if takes.paper == paper and @would_go_to(takes, door, day) {
    Int(takes.copies)
  } else {
    0
  })
}

pub fn Model.notices(self, tonight: Int) -> List<Text> {
  [0, 1, 2].filter(paper => not @has_edition(paper, tonight)).map(paper => "No T{paper} tonight.")
}

// Returns the copies of each title that go through these doors.
pub fn Model.counts(self, doors: [Int], day: Int) -> List<Int> {
  var counts: List<Int> = [0, 0, 0]
  for takes in @orders {
    if doors.any(door => @goes_to(takes, door, day)) { counts[takes.paper] += takes.copies }
  }

  counts
}

// Returns the latest of an order's weekdays with an edition, up to and including a day. It may be
// before day 0.
fn Model.latest_day(self, takes: Takes, day: Int) -> Int {
  if takes.days.has(@fortnight.weekday_of(day)) and @has_edition(takes.paper, day) {
    day
  } else {
    @latest_day(takes, day - 1)
  }
}

fn Model.carries_on(self, takes: Takes) -> Bool {
  from = takes.from else return false
  before = @weekly_order(takes.door, takes.paper, from - 1)
  any weekday in 0..7 { takes.days.has(weekday) and before[weekday] > 0 }
}

// Returns the day that shows the carrier where the paper of an unbroken order goes, if any does.
fn Model.recalled_day(self, takes: Takes, last: Int) -> Int? {
  own = @latest_day(takes, last)
  if (takes.from else own) <= own { return own }
  if not @carries_on(takes) { return none }
  for day in reverse -7..=last {
    is_due = @lines_on(takes.door, takes.paper, day).any(line => @is_due(line, day))
    if is_due and @has_edition(takes.paper, day) { return day }
  }

  none
}

// Returns whether the carrier expects the paper of an unbroken order to go to a door tonight.
fn Model.is_expected(self, takes: Takes, door: Int, last: Int, tonight: Int) -> Bool {
  takes.days.has(@fortnight.weekday_of(tonight))
    and @has_edition(takes.paper, tonight)
    and @is_habit(takes, door, last)
}

// The same, whatever tonight's weekday or edition.
fn Model.is_habit(self, takes: Takes, door: Int, last: Int) -> Bool {
  takes.has(last)
    and @recalled_day(takes, last) is some(day)
    and @kind_on(takes, day) is :move(to)
    and to == door
}

pub fn Model.usual_counts(self, doors: [Int], last: Int, tonight: Int) -> List<Int> {
  var counts: List<Int> = [0, 0, 0]
  for takes in @unbroken_orders() {
    if doors.any(door => @is_expected(takes, door, last, tonight)) {
      counts[takes.paper] += takes.copies
    }
  }

  counts
}

// Returns how many of these doors have different papers on the two days.
fn Model.changes(self, doors: [Int], last: Int, tonight: Int) -> Int {
  doors.count(door => @counts([door], last) != @counts([door], tonight))
}

// Returns a household's lines for a title whose dates include a day, in written order.
fn Model.lines_on(self, door: Int, paper: Int, day: Int) -> List<Takes> {
  @orders.filter(takes => takes.door == door and takes.paper == paper and takes.has(day))
}

pub fn Model.weekly_order(self, door: Int, paper: Int, day: Int) -> List<Int> {
  lines = @lines_on(door, paper, day)
  List.filled_by(7, weekday => {
    lines.sum(takes => if takes.days.has(weekday) { Int(takes.copies) } else { 0 })
  })
}

fn Model.is_reordered(self, door: Int, paper: Int, last: Int, tonight: Int) -> Bool {
  @weekly_order(door, paper, last) != @weekly_order(door, paper, tonight)
}

// Returns what the news says at a door of each weekly order that differs.
pub fn Model.new_orders(self, door: Int, paper: Int, last: Int, tonight: Int) -> List<Text> {
  var texts = List<Text>()
  for home in @doors().filter(home => @is_reordered(home, paper, last, tonight)) {
    if home == door {
      texts.push(@new_order(home, paper, tonight))
    } else if @unbroken_orders().any(
      takes => takes.door == home and takes.paper == paper and @is_habit(takes, door, last)
    ) {
      texts.push("{@address(home)}: {@new_order(home, paper, tonight)}")
    }
  }

  texts
}

pub fn Model.has_news(self, door: Int, paper: Int, last: Int, tonight: Int) -> Bool {
  @counts([door], tonight)[paper] != @usual_counts([door], last, tonight)[paper]
    or not @new_orders(door, paper, last, tonight).is_empty()
}

// Returns how many of these doors have changed, or in the news view, have news.
pub fn Model.marks(self, doors: [Int], last: Int, tonight: Int) -> Int {
  if not @is_news { return @changes(doors, last, tonight) }
  doors.count(door => any paper in 0..3 { @has_news(door, paper, last, tonight) })
}

// Returns the counts that tonight's are compared with.
pub fn Model.counts_before(self, doors: [Int], last: Int, tonight: Int) -> List<Int> {
  if @is_news { @usual_counts(doors, last, tonight) } else { @counts(doors, last) }
}

// Returns a text such as "2 T0 (+1)" for each title that a place shows.
pub fn Model.count_texts(self, spot: Spot, last: Int, tonight: Int) -> List<Text> {
  var texts = List<Text>()
  before = @counts_before(spot.doors, last, tonight)
  for paper, now in @counts(spot.doors, tonight) {
    was = before[paper]
    is_news_here = @is_news and spot.depth == 3 and @has_news(spot.number, paper, last, tonight)
    if now > was { texts.push("{now} T{paper} (+{now - was})") }
    if now < was { texts.push("{now} T{paper} (-{was - now})") }
    if now == was and (now > 0 or is_news_here) { texts.push("{now} T{paper}") }
  }

  texts
}

// Returns the lines of the pocket list, unwrapped. `reasons` has those for a door and a title.
pub fn Model.pocket_list(
  self,
  last: Int,
  tonight: Int,
  reasons: fn(Int, Int) -> List<Text>,
) -> List<Text> {
  var lines: List<Text> = [
    "Route",
    "Tonight:     {@fortnight.spoken(tonight)}",
    "Last worked: {@fortnight.spoken(last)}",
  ]
  if @is_news { lines.insert(0, "NEWS") }
  for index, count in @count_texts(@spots[0], last, tonight) {
    lines.push((if index == 0 { "Carry:" } else { "" }).pad_end(13) + count)
  }

  lines.extend(@notices(tonight))
  lines.push(match @marks(@doors(), last, tonight) {
    0 if @is_news => "No stop has news."
    1 if @is_news => "1 stop has news."
    several if @is_news => "{several} stops have news."
    0 => "No stop has changed."
    1 => "1 stop has changed."
    several => "{several} stops have changed."
  })

  for spot in @spots.filter(spot => @marks(spot.doors, last, tonight) > 0) {
    if spot.depth == 1 { lines.extend(["-".repeat(32), spot.name.upper_ascii()]) }
    if spot.depth == 2 { lines.push(spot.name) }
    if spot.depth == 3 {
      lines.push("[ ] {spot.name}")
      for count in @count_texts(spot, last, tonight) {
        lines.push("    {count}")
        for paper in 0..3 {
          is_news = @is_news
            and count.contains(" T{paper}")
            and @has_news(spot.number, paper, last, tonight)
          if is_news or count.contains(" T{paper} (") { lines.extend(reasons(spot.number, paper)) }
        }
      }
    }
  }

  lines
}

// Returns a text such as " through Thu 7 Jan", for the last day of tonight's plan for a paper and
// those that extend it. It's empty if there's no end.
fn Model.ending(self, takes: Takes, tonight: Int) -> Text {
  for day in tonight..14 {
    if not @is_planned(takes, @kind_on(takes, tonight), day + 1) {
      return " through {@fortnight.spoken(day).trim_suffix(" {@fortnight.date(tonight).0}")}"
    }
  }

  ""
}

// Returns what the news says of a household's lines for a title.
fn Model.new_order(self, door: Int, paper: Int, tonight: Int) -> Text {
  lines = @lines_on(door, paper, tonight).map(takes => "{takes.copies} {takes.days.spoken()}")
  if lines.is_empty() { "subscription ended" } else { "now takes {lines.join(" and ")}" }
}

// Returns whether the carrier has a paper in mind for a door, in the view that she's looking at.
fn Model.was_at(self, takes: Takes, door: Int, last: Int, tonight: Int) -> Bool {
  if @is_news { @is_expected(takes, door, last, tonight) } else { @goes_to(takes, door, last) }
}

// Returns what the changes say of a door that went without a title on one of the two days.
pub fn Model.no_edition_reason(self, door: Int, paper: Int, last: Int, tonight: Int) -> Text? {
  (had, gets) = (@counts([door], last)[paper], @counts([door], tonight)[paper])
  if @is_news or had == gets { return none }
  if gets < @would_get(door, paper, tonight) { return "no edition tonight" }
  if had == @would_get(door, paper, last) { return none }
  "no edition on {@fortnight.spoken(last).trim_suffix(" {@fortnight.date(tonight).0}")}"
}

// Returns what's said where a paper comes from a line that the carrier has had none from.
pub fn Model.first_paper_reason(self, takes: Takes, door: Int, last: Int, tonight: Int) -> Text? {
  is_first = last < (takes.from else last) or (@is_news and @recalled_day(takes, last) is none)
  if not is_first or not @goes_to(takes, door, tonight) { return none }
  household = if door == takes.door { "" } else { "{@address(takes.door)}: " }
  if @is_news {
    return household + @new_order(takes.door, takes.paper, tonight)
  }

  household + if @is_subscribed(takes, last) { "subscription changed" } else { "new subscription" }
}

// Returns all else that can truly be said of a paper at a door.
pub fn Model.truths(self, takes: Takes, door: Int, last: Int, tonight: Int) -> List<Text> {
  recalled = if @is_news { @recalled_day(takes, last) } else { some(last) }
  (was, now) = (@kind_on(takes, recalled else tonight), @kind_on(takes, tonight))
  (home, ending) = (@address(takes.door), @ending(takes, tonight))
  weekday = weekday_plurals[@fortnight.weekday_of(tonight)]
  (was_here, is_here) = (@was_at(takes, door, last, tonight), @goes_to(takes, door, tonight))
  changed = if @is_news {
    @new_order(takes.door, takes.paper, tonight)
  } else {
    "subscription changed"
  }

  household = if door == takes.door { "" } else { "{home}: " }
  var truths = List<Text>()

  if is_here and door != takes.door { truths.push("moved here from {home}{ending}") }
  if is_here and not was_here {
    if @first_paper_reason(takes, door, last, tonight) is some(why) { truths.push(why) }
    if not takes.days.has(@fortnight.weekday_of(last)) { truths.push("comes on {weekday}") }
    if door == takes.door and was != now {
      truths.push(match was {
        :hold => "back from hold"
        :move(cabin) => "back from {@address(cabin)}"
        :forward(town) => "back from {towns[town]}"
      })
    }
  }

  if was_here and not is_here {
    if (takes.through else 13) < tonight {
      truths.push(
        household + if @is_subscribed(takes, tonight) { changed } else { "subscription ended" }
      )
    }

    if not takes.days.has(@fortnight.weekday_of(tonight)) { truths.push("not on {weekday}") }
    if @would_go_to(takes, takes.door, tonight) { truths.push("gone home to {home}") }
  }

  is_away = @is_due(takes, tonight) and now != :move(takes.door)
  if is_away and not is_here and (was_here or door == takes.door) {
    truths.push(match now {
      :hold => "on hold{ending}"
      :move(cabin) => "moved to {@address(cabin)}{ending}"
      :forward(town) => "forwarded off the route to {towns[town]}{ending}"
    })
  }

  truths
}

// Returns whether a paper has to be remarked on at a door: it's part of a count that has changed
// there, or it's away from this home or at this cabin tonight. What a missing edition alone
// has done is left to `no_edition_reason`.
pub fn Model.needs_remark(self, takes: Takes, door: Int, last: Int, tonight: Int) -> Bool {
  (was_here, is_here) = (@was_at(takes, door, last, tonight), @goes_to(takes, door, tonight))
  would_be_here = @would_go_to(takes, door, tonight)
  if not @is_news and was_here != is_here and would_be_here == @would_go_to(takes, door, last) {
    return false
  }

  if door == takes.door and @is_due(takes, tonight) and not would_be_here { return true }
  if door != takes.door and is_here { return true }
  is_here != was_here and @needs_explaining(door, takes.paper, last, tonight)
}

// Returns whether a count differs, and not just because of a missing edition.
pub fn Model.needs_explaining(self, door: Int, paper: Int, last: Int, tonight: Int) -> Bool {
  (@is_news or @would_get(door, paper, last) != @would_get(door, paper, tonight))
    and @counts_before([door], last, tonight)[paper] != @counts([door], tonight)[paper]
}
