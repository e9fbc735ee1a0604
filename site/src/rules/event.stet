// The races that a track is marked for, and the lines that each of them needs.
import json { Json }
import ./lengths { Micrometers, micrometers_per_meter }

pub const shortest_leg = 30
pub const longest_race = 10_000
pub const most_runners = 8

pub type LegMeters = Int where shortest_leg <= it <= longest_race
pub type Runners = Int where 1 <= it <= most_runners

// With more than one runner it is a relay, in which each runs a leg.
pub data Event { leg: LegMeters, runners: Runners = 1 } where leg * runners <= longest_race
pub Event is Json

pub fn Event.is_relay(self) -> Bool { @runners > 1 }

pub fn Event.name(self) -> Text {
  if @is_relay() { "{@runners} × {@leg} m" } else { "{@leg} m" }
}

pub fn Event.distance(self) -> Micrometers { @runners * @leg * micrometers_per_meter }

// How far a relay zone reaches before and after the end of a leg, in meters.
pub table ZoneRule | before: Int | after: Int {
  twenty           | 10          | 10
  thirty           | 20          | 10
}

pub ZoneRule is Json

// Zone 1 is where the first runner hands over to the second.
pub type Zone = Int where 1 <= it < most_runners

// A line that is painted across each lane. Whether there is a break line, and where, depends on the
// track too, so only a Course has one.
pub type Line = start | break_line | zone_opens(Zone) | zone_closes(Zone)

pub table Line.name(self) -> Text {
  :start             => "Start"
  :break_line        => "Break line"
  :zone_opens(zone)  => "Zone {zone} opens"
  :zone_closes(zone) => "Zone {zone} closes"
}

pub table Line.zone(self) -> Zone? {
  :start             => none
  :break_line        => none
  :zone_opens(zone)  => zone
  :zone_closes(zone) => zone
}

pub fn Event.has_line(self, line: Line) -> Bool {
  match line {
    :start => true
    :break_line => false
    :zone_opens(zone) | :zone_closes(zone) => zone < @runners
  }
}

// The event's lines, in the order that the baton passes them.
pub fn Event.lines(self) -> List<Line> {
  claim every line in result { @has_line(line) }
  claim result.size == 2 * @runners - 1 and result[0] == :start
  claim result.count(line => line == :start) == 1

  // Both ends of every zone are there, so none goes unpainted.
  claim every zone in 1..@runners {
    result[2 * zone - 1] == :zone_opens(zone) and result[2 * zone] == :zone_closes(zone)
  }

  var lines: List<Line> = [:start]
  for zone in 1..@runners {
    lines.push(:zone_opens(zone))
    lines.push(:zone_closes(zone))
  }

  lines
}

// How much of the race is left at a line.
pub fn Event.left_at(self, line: Line, zones: ZoneRule) -> Micrometers {
  require @has_line(line)

  // No zone reaches back to the start, or on to the finish.
  claim if line == :start { result == @distance() } else { 0 < result < @distance() }

  meters_run = match line {
    :start => 0
    :break_line => panic("an event has no break line of its own")
    :zone_opens(zone) => zone * @leg - zones.before
    :zone_closes(zone) => zone * @leg + zones.after
  }

  @distance() - meters_run * micrometers_per_meter
}

// A zone is as long as its rule says, holds the end of its leg, and is over before the next opens.
pub proof fn zones_are_sound(event: Event, zone: Zone, zones: ZoneRule) {
  require zone < event.runners

  spec opens = event.left_at(:zone_opens(zone), zones)
  spec closes = event.left_at(:zone_closes(zone), zones)
  claim opens - closes == if zones == :twenty { 20_000_000 } else { 30_000_000 }
  claim closes + 10_000_000 == (event.runners - zone) * event.leg * 1_000_000
  claim every later: Zone {
    if zone < later < event.runners { event.left_at(:zone_opens(later), zones) <= closes }
  }
}

// How an event is run. `bends` is how many of them come before a break line.
pub table Way       | label: Str            | bends: Int? {
  in_lanes          | "In lanes"            | none
  break_after_one   | "Break after 1 bend"  | 1
  break_after_two   | "Break after 2 bends" | 2
  break_after_three | "Break after 3 bends" | 3
  curved_start      | "Curved start"        | none
}

pub Way is Json

// The events that have been chosen. `ways` has those that aren't to be run in lanes.
pub type Program { pub readonly events: List<Event>, ways: Map<Event, Way> = Map() }
  // No event is there twice, so none is marked twice.
  // allow(slow-guard): a link that is too long to hold a real design is refused before it is read.
  claim every later in 0..@events.size {
    every earlier in 0..later { @events[earlier] != @events[later] }
  }

pub Program is Json

pub fn Program.new(events: [Event]) -> Program {
  var program = Program { events: [] }
  for event in events { program.add(event) }
  program
}

pub fn Program.way_of(self, event: Event) -> Way { @ways.get(event) else :in_lanes }

pub fn Program.add(edit self, event: Event) {
  claim @events == if old @events.has(event) { old @events } else { old @events + [event] }
  claim every other: Event { @way_of(other) == old @way_of(other) }

  if not @events.has(event) { @events.push(event) }
}

pub fn Program.remove(edit self, event: Event) {
  claim every other: Event {
    @events.has(other) == (other != event and old @events.has(other))
  }

  claim every other: Event {
    @way_of(other) == if other == event { :in_lanes } else { old @way_of(other) }
  }

  @events.retain(other => other != event)
  @ways.swap_remove(event)
}

pub fn Program.choose_way(edit self, event: Event, way: Way) {
  // The choice adds no second copy of the event, and changes no other event.
  claim @events == old @events
  claim every other: Event {
    @way_of(other) == if other == event { way } else { old @way_of(other) }
  }

  if way == :in_lanes { @ways.swap_remove(event) } else { @ways[event] = way }
}

// Races come before relays, and short ones before long ones.
pub fn in_order(events: [Event]) -> List<Event> {
  claim is_permutation(result, events)

  events.sorted_by(event => (event.is_relay(), event.distance(), event.runners))
}
