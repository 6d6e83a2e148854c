// How a helicopter flies, hovers and uses fuel.
import ./day { Wind }
import ./island { Place, Span }
import ./refusal { Refusal }

pub const tank_liters = 500
const cruise_liters_per_minute = 5
const pump_liters_per_minute = 100
const truck_liters = 250
pub const truck_minutes = 40
const reserve_liters = 40
const meters_per_minute = 2000
const meters_per_knot = 30  // in a minute

pub table Craft | title: Str {
  kestrel       | "Kestrel"
  osprey        | "Osprey"
  petrel        | "Petrel"
}

pub type Liters = Int where 0 <= it <= tank_liters
pub type Destination = place(Place) | span(Span)

pub type Status =
  | landed(Place)
  | flying(destination: Destination, minutes: Int)
  | hovering(Span)
  | awaiting_truck(minutes: Int)
  | in_field

pub type Event = arrived | low_fuel | too_little_fuel | forced_down | refueled

// In meters, east and south.
data Point { x: Int, y: Int }

pub type Helicopter {
  pub readonly status: Status = :landed(:port),
  pub readonly fuel: Liters = tank_liters,
  position: Point = point_of(:port),
  has_warned: Bool = false,
}
  // It never flies on an empty tank, and an empty tank always has a truck on its way.
  claim (@fuel == 0) == (@status is :awaiting_truck(_))

pub fn Helicopter.new() -> Helicopter { Helicopter {} }

fn point_of(place: Place) -> Point { Point { x: 6000 * place.column, y: 5000 * place.row } }

fn Destination.point(self) -> Point {
  match self {
    :place(place) => point_of(place)
    :span(span) => {
      (from, to) = (point_of(span.from), point_of(span.to))
      Point { x: (from.x + to.x) / 2, y: (from.y + to.y) / 2 }
    }
  }
}

pub fn Helicopter.is_airborne(self) -> Bool { @status is :flying(_, _) | :hovering(_) }

// The part of the wind that's along its course speeds it up or slows it down.
pub fn Helicopter.minutes_to(self, destination: Destination, wind: Wind) -> Int {
  goal = destination.point()
  (east, south) = (goal.x - @position.x, goal.y - @position.y)
  meters = (east * east + south * south).isqrt()
  if meters == 0 { return 1 }
  downwind_meters = east * wind.from.eastward + south * wind.from.southward
  speed = meters_per_minute + meters_per_knot * wind.knots * downwind_meters / meters
  meters.ceil_div(speed)
}

pub spec fn Helicopter.can_leave_for(self, destination: Destination) -> Bool {
  @fuel > 0 and match destination {
    :place(place) => @status != :landed(place)
    :span(span) => @status != :hovering(span)
  }
}

// The wind at the start of a flight sets how long it takes, so the crew can rely on the time given.
pub fn Helicopter.fly(edit self, destination: Destination, wind: Wind) {
  match (@status, destination) {
    (:awaiting_truck(minutes), _) => fail Refusal.no_fuel(minutes)
    (:landed(here), :place(there)) if here == there => fail Refusal.already_there
    (:hovering(here), :span(there)) if here == there => fail Refusal.already_there
    else => @status = :flying(destination, @minutes_to(destination, wind))
  }
}

// Whether a helicopter that was left alone for a minute could go from one status to the other.
pub spec fn keeps_course(before: Status, after: Status) -> Bool {
  match (before, after) {
    (:flying(goal, minutes), :flying(same_goal, left)) => same_goal == goal and left == minutes - 1
    (:flying(:place(goal), minutes), :landed(here)) => here == goal and minutes <= 1
    (:flying(:span(goal), minutes), :hovering(here)) => here == goal and minutes <= 1
    (:flying(_, _) | :hovering(_), :awaiting_truck(_)) => true
    (:awaiting_truck(_), :awaiting_truck(_) | :in_field) => true
    (:flying(_, _), _) => false
    else => after == before
  }
}

pub fn Helicopter.pass_minute(edit self, wind: Wind) -> List<Event> {
  claim keeps_course(old @status, @status)

  // Every minute in the air costs fuel.
  claim if (old self).is_airborne() { @fuel < old @fuel }

  event = match @status {
    :flying(destination, minutes) =>
      @burn(cruise_liters_per_minute) else @advance(destination, minutes)
    :hovering(span) => @burn(5 + wind.knots_at(span) / 4)
    :landed(:port) => @pump()
    :awaiting_truck(minutes) => @await_truck(minutes)
    :landed(_) | :in_field => none
  }

  [event, @check_gauge(wind)].filter_map(each => each)
}

fn Helicopter.burn(edit self, liters: Size) -> Event? {
  require @is_airborne()

  if liters < @fuel {
    @fuel -= liters
    return none
  }

  @fuel = 0
  @status = :awaiting_truck(truck_minutes)
  :forced_down
}

fn Helicopter.advance(edit self, destination: Destination, minutes: Int) -> Event? {
  require @is_airborne()

  goal = destination.point()
  @position.x += (goal.x - @position.x) / minutes
  @position.y += (goal.y - @position.y) / minutes
  if minutes > 1 {
    @status = :flying(destination, minutes - 1)
    return none
  }

  @status = match destination {
    :place(place) => :landed(place)
    :span(span) => :hovering(span)
  }

  :arrived
}

fn Helicopter.pump(edit self) -> Event? {
  require @status is :landed(:port)

  if @fuel == tank_liters { return none }
  @fuel = min(@fuel + pump_liters_per_minute, tank_liters)
  if @fuel == tank_liters { :refueled } else { none }
}

fn Helicopter.await_truck(edit self, minutes: Int) -> Event? {
  require @fuel == 0

  if minutes > 1 {
    @status = :awaiting_truck(minutes - 1)
    return none
  }

  @status = :in_field
  @fuel = truck_liters
  :refueled
}

// A flight that's under way keeps the time that it was given, whatever the wind has done since.
fn Helicopter.minutes_home(self, wind: Wind) -> Int {
  match @status {
    :flying(:place(:port), minutes) => minutes
    else => @minutes_to(:place(:port), wind)
  }
}

// Warns once in each flight, when there's little more than it takes to get back to the pump. One
// that took off from a village may have less than that from the start.
fn Helicopter.check_gauge(edit self, wind: Wind) -> Event? {
  if not @is_airborne() {
    @has_warned = false
    return none
  }

  liters_home = @minutes_home(wind) * cruise_liters_per_minute
  if @has_warned or @fuel > liters_home + reserve_liters { return none }
  @has_warned = true
  if @fuel > liters_home { :low_fuel } else { :too_little_fuel }
}

pub fn Helicopter.describe(self, wind: Wind) -> Text {
  activity = match @status {
    :landed(place) => "on the ground at {place.title}"
    :flying(destination, minutes) => "flying to {destination.title()}, {minutes} min away"
    :hovering(span) => "hovering at {span.code()} in {wind.knots_at(span)} kt"
    :awaiting_truck(minutes) => "in a field, {minutes} min from the fuel truck"
    :in_field => "in a field"
  }

  "{activity}, with {@fuel} L"
}

fn Destination.title(self) -> Text {
  match self {
    :place(place) => place.title
    :span(span) => span.code()
  }
}
