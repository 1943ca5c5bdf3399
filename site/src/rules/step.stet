// Everything that the rigger can do to a trip. Keeping these in one type lets a claim about
// `Trip.apply` cover them all.
import json { Json }
import ./gear { Kind, PieceId }
import ./length { Allowance, Length }
import ./place { Place }
import ./rope { Colour }

pub data Pitch { name: Text = "", depth: Length? = none, note: Text = "" }
pub Pitch is Json

pub type PackedCount = Int where 0 <= it <= 999

pub type Step =
  // On the surface
  | name_cave(name: Text)
  | pack_rope(colour: Colour, length: Length)
  | unpack_rope(rope: Size)
  | pack_hardware(kind: Kind, count: PackedCount)
  | set_allowance(allowance: Allowance)
  | change_cave
  | go_down
  // Underground
  | move_item(kind: Kind, from: Place, to: Place)
  | move_line(id: PieceId, to: Place)
  | rig_as_before(pitch: Size)
  | cut(id: PieceId, offcut: Length)
  | undo_cut(rope: Size)
  | add_pitch
  | visit(pitch: Size)
  | describe_pitch(pitch: Size, details: Pitch)
  // Coming out
  | head_out
  | rig_more
  | move_rest(pitch: Size, to: Place)
  | close
  // Back on the surface
  | reopen
  | next_day
