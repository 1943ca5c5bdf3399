// Compares a trip with a notebook that keeps a pile for each place, as a rigger would on paper.
import ./gear { Kind }
import ./length { Length, Metres }
import ./place { Place }
import ./reach
import ./sample
import ./step { Pitch, Step }
import ./trip { Trip }

// With so few places, random moves often meet.
table Spot   | place: Place {
  bags       | :bags
  upper      | :rigged(0)
  lower      | :rigged(1)
  left_upper | :left(0)
  left_lower | :left(1)
  lost       | :written_off
}

type Move =
  | item(kind: Kind, from: Spot, to: Spot)
  | longest_rope(from: Spot, to: Spot)
  | cut_longest(at: Spot, offcut: Length)
  | rest_of_lower(to: Spot)
  | turn

data Pile { hardware: List<Kind> = [], ropes: List<Metres> = [] }
data Notebook { piles: List<Pile>, is_coming_out: Bool = false }

table may_move(from: Spot, to: Spot, is_coming_out: Bool) -> Bool {
  :bags                | :bags          | _    => false
  :lost                | :lost          | _    => false
  _                    | :bags or :lost | _    => true
  :bags or :left_upper | :upper         | _    => true
  :bags or :left_lower | :lower         | _    => true
  :upper               | :left_upper    | true => true
  :lower               | :left_lower    | true => true
  _                    | _              | _    => false
}

fn Notebook.write(edit self, move: Move) {
  match move {
    :item(kind, from, to) => if may_move(from, to, @is_coming_out) {
      at = @piles[Int(from)].hardware.find(kind) else return
      moved = @piles[Int(from)].hardware.remove(at)
      @piles[Int(to)].hardware.push(moved)
    }
    :longest_rope(from, to) => if may_move(from, to, @is_coming_out) {
      rope = @piles[Int(from)].ropes.pop() else return
      @piles[Int(to)].ropes.push(rope)
    }
    :cut_longest(at, offcut) => if @piles[Int(at)].ropes.last() is some(rope) and offcut < rope {
      // Cutting a rope that's been written off would put bad rope in the bags.
      if at == :lost { return }
      _ = @piles[Int(at)].ropes.pop()
      @piles[Int(at)].ropes.push(rope - offcut)
      @piles[Int(Spot.bags)].ropes.push(offcut)
    }
    :rest_of_lower(to) => if may_move(:lower, to, @is_coming_out) {
      pile = replace(edit @piles[Int(Spot.lower)], Pile {})
      @piles[Int(to)].hardware.extend(pile.hardware)
      @piles[Int(to)].ropes.extend(pile.ropes)
    }
    :turn => @is_coming_out = not @is_coming_out
  }

  for edit pile in @piles { pile.ropes.sort() }
}

fn tap(edit trip: Trip, move: Move) {
  _ = trip.apply(match move {
    :item(kind, from, to) => :move_item(kind, from.place, to.place)
    :longest_rope(from, to) =>
      :move_line(trip.gear.lines_at(from.place).first()?.id else return, to.place)
    :cut_longest(at, offcut) => :cut(trip.gear.lines_at(at.place).first()?.id else return, offcut)
    :rest_of_lower(to) => :move_rest(1, to.place)
    :turn => if trip.stage == :going_down { :head_out } else { :rig_more }
  })
}

fn at_second_pitch() -> Trip {
  var trip = sample.trip()
  named = Pitch { name: "A shaft" }
  steps: List<Step> = [:go_down, :describe_pitch(0, named), :add_pitch, :describe_pitch(1, named)]
  for step in steps { expect trip.apply(step) }

  trip
}

test "a trip agrees with a paper notebook" (moves: List<Move>) {
  var trip = at_second_pitch()
  var notebook = Notebook { piles: List.filled(Spot.all.size, Pile {}) }
  notebook.piles[Int(Spot.bags)] = Pile {
    hardware: List.filled(24, Kind.anchor)
      + List.filled(8, Kind.sling)
      + List.filled(30, Kind.carabiner),
    ropes: [22.0, 40.0, 55.0, 80.0],
  }

  for move in moves {
    tap(edit trip, move)
    notebook.write(move)
    for spot in Spot.all {
      pile = notebook.piles[Int(spot)]
      expect trip.gear.lines_at(spot.place).map(line => line.length) == pile.ropes.reversed()
      for kind in Kind.all {
        expect trip.gear.count(kind, spot.place) == pile.hardware.count(other => other == kind)
      }
    }

    longest = notebook.piles[Int(Spot.bags)].ropes.last() else 0.0
    expect reach.deepest_drop(trip.gear, trip.allowance) == max(longest - 3.0, 0.0)
  }
}
